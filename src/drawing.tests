import ./geometry { Length, PositiveLength, max_length }
import ./profile { HighBall, Profile, RoofEdge }
import ./samples { fence, rail, terrace }
import ./site { Site }

// The picture above the ground, without its key.
fn picture(given: Profile) -> Text { draw(Stand.lowest(Site(given))).cut('^').0 }

test "each eye shows its row's verdict, and the first blocked row's lines are drawn" {
  given = Profile { ..terrace(), roof: RoofEdge { distance: 0, height: 4000 } }
  expect picture(given).count("o") == 1 and picture(given).count("X") == 2
  expect draw(Stand.lowest(Site(given))).contains("sight lines of row 2")
}

test "an open terrace is drawn with no roof" {
  expect picture(terrace()).count("o") == 3 and not picture(terrace()).contains("=")
}

test "a blocked row shows even when clear ones share its cell" {
  far_roof = RoofEdge { distance: max_length, height: 0 }
  drawn = picture(Profile { ..terrace(), railings: [fence(1000, 250)], roof: far_roof })
  expect drawn.count("X") == 1 and drawn.count("o") == 0
}

test "the picture fits a terminal, however extreme the profile" {
  front: PositiveLength = each(1, max_length - 3)
  eye_height: PositiveLength = each(1, max_length)
  step: Length = each(0, max_length / 3)
  railing: Length = each(0, max_length)
  drawn = picture(Profile {
    front,
    row_depths: [1, 1, 1],
    eye_height,
    clearance: max_length,
    front_steps: [step],
    steps: [step],
    railings: [fence(1, railing), rail(3, railing)],
    roof: RoofEdge { distance: each(0, max_length), height: each(0, max_length) },
    high_ball: HighBall { into_pitch: each(0, max_length), height: each(0, max_length) },
  })

  expect drawn.lines().size <= max_lines + sky_lines
  expect drawn.lines().all(line => line.size <= max_columns)
}
