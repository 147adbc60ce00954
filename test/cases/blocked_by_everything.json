{
  "front": 2000,
  "row_depths": [3000, 1000],
  "eye_height": 1200,
  "clearance": 90,
  "front_steps": [1500],
  "steps": [200],
  "railings": [
    {"name": "east gate", "distance": 1000, "height": 2600},
    {"name": "west gate", "distance": 1000, "height": 2600}
  ],
  "roof": {"distance": 5500, "height": 2500},
  "high_ball": {"into_pitch": 6000, "height": 1000}
}
