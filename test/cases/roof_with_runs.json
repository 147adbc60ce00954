{
  "front": 5500,
  "row_depths": [800, 800, 800, 800, 800, 800, 800, 800, 800, 800],
  "eye_height": 1200,
  "eye_from_back": 150,
  "clearance": 90,
  "front_steps": [450],
  "steps": [300, 340, 380, 420],
  "max_runs": 2,
  "roof": {"distance": 5000, "height": 8000},
  "high_ball": {"into_pitch": 34000, "height": 15000}
}
