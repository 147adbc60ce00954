{
  "front": 3000,
  "row_depths": [3000, 800, 800],
  "eye_height": 1150,
  "eye_from_back": 150,
  "clearance": 90,
  "front_steps": [1500],
  "steps": [400, 500, 600],
  "high_ball": {"into_pitch": 34000, "height": 15000}
}
