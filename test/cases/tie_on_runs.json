{
  "front": 4000,
  "row_depths": [1000, 1000, 800, 900, 800],
  "eye_height": 1200,
  "clearance": 60,
  "steps": [250, 300, 350, 450],
  "high_ball": {"into_pitch": 34000, "height": 15000},
  "max_runs": 3
}
