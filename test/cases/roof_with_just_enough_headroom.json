{
  "front": 4000,
  "row_depths": [1000, 1000],
  "eye_height": 2000,
  "clearance": 90,
  "steps": [600],
  "roof": {"distance": 2000, "height": 5000},
  "high_ball": {"into_pitch": 6000, "height": 1000}
}
