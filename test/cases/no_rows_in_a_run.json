{
  "front": 4000,
  "row_depths": [1000, 1000],
  "eye_height": 1200,
  "clearance": 90,
  "steps": [400],
  "own_steps": [{"row": 2, "steps": [450, 300, 400]}],
  "max_runs": 2,
  "high_ball": {"into_pitch": 34000, "height": 15000}
}
