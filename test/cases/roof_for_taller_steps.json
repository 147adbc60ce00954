{
  "front": 8549,
  "row_depths": [800, 700, 1200, 800, 800, 800, 760],
  "eye_height": 1600,
  "eye_from_back": 150,
  "clearance": 60,
  "front_steps": [0, 600, 150],
  "steps": [450, 700, 675, 350, 250, 600, 475],
  "high_ball": {"into_pitch": 15813, "height": 14049},
  "max_runs": 1,
  "roof": {"distance": 3243, "height": 5332}
}
