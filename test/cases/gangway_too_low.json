{
  "front": 5000,
  "row_depths": [800, 800, 800, 800, 1200, 800, 800, 800],
  "eye_height": 1200,
  "eye_from_back": 150,
  "clearance": 90,
  "front_steps": [0, 150, 300, 450, 600],
  "steps": [250, 300, 350, 400, 450, 550],
  "railings": [
    {"name": "hoarding", "distance": 3500, "height": 900},
    {"name": "gangway rail", "row": 5, "height": 800}
  ],
  "roof": {"distance": 4500, "height": 6500},
  "high_ball": {"into_pitch": 34000, "height": 15000},
  "own_steps": [{"row": 5, "steps": [400, 450]}],
  "max_runs": 2
}
