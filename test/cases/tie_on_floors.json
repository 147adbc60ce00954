{
  "front": 4000,
  "row_depths": [1000, 900, 1000, 800],
  "eye_height": 1200,
  "clearance": 90,
  "steps": [200, 250, 350, 450],
  "high_ball": {"into_pitch": 34000, "height": 15000},
  "max_runs": 2
}
