{
  "front": 5500,
  "row_depths": [800, 800, 800, 800, 800, 800, 800, 800, 800, 800, 800, 800, 800, 800, 800, 800, 800, 800, 800, 800],
  "eye_height": 1200,
  "eye_from_back": 150,
  "clearance": 90,
  "front_steps": [300, 450, 600, 750, 900],
  "steps": [200, 210, 220, 230, 240, 250, 260, 270, 280, 290, 300, 310, 320, 330, 340, 350, 360, 370, 380, 390, 400, 410, 420, 430, 440, 450, 460, 470, 480, 490, 500, 510, 520, 530, 540, 550, 560, 570, 580, 590, 600],
  "railings": [{"name": "hoarding", "distance": 3500, "height": 900}],
  "roof": {"distance": 4000, "height": 13500},
  "high_ball": {"into_pitch": 34000, "height": 15000},
  "max_runs": 3
}
