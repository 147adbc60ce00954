{
  "front": 4000,
  "row_depths": [1000, 1000],
  "eye_height": 1200,
  "clearance": 60,
  "steps": [300, 400],
  "high_ball": {"into_pitch": 24000, "height": 11600}
}
