{
  "front": 5000,
  "row_depths": [800, 800, 800, 800, 800, 800],
  "eye_height": 1200,
  "clearance": 90,
  "steps": [250, 300, 350, 400, 450],
  "railings": [{"name": "hoarding", "distance": 3500, "height": 750}],
  "high_ball": {"into_pitch": 34000, "height": 15000},
  "max_runs": 2
}
