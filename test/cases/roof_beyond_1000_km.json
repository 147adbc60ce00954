{
  "front": 800000000,
  "row_depths": [1, 1, 1],
  "eye_height": 999999201,
  "clearance": 100,
  "steps": [400],
  "roof": {"distance": 0, "height": 0},
  "high_ball": {"into_pitch": 15000, "height": 11200}
}
