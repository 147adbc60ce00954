const club: [u8] = embed "../examples/club.json"

fn club_with(before: Str, after: Str) -> Profile { parse(club.replace(before, after)) }

test "the example is read" {
  profile = parse(club)
  expect profile.row_depths == [800, 800, 800, 800, 1200, 800, 800, 800]
  expect profile.railings[1]
    == Railing { name: "gangway rail", height: 800, distance: none, row: 5 }
  expect profile.roof == RoofEdge { distance: 4500, height: 6500 }
}

test "by default the stand is open, and starts at pitch level" {
  profile = parse(
    `{"front": 1, "row_depths": [1], "eye_height": 1, "clearance": 0, "steps": [0],`
      + `"high_ball": {"into_pitch": 0, "height": 0}}`
  )
  expect profile.front_steps == [0] and profile.eye_from_back == 0
  expect profile.railings.is_empty() and profile.roof is none
}

test "a misspelled or repeated roof isn't skipped" {
  expect club_with(`"roof"`, `"rooof"`) fails json.Error { .. }
  expect club_with(`"high_ball"`, `"roof": null, "high_ball"`) fails json.Error { .. }
}

test "a length is a whole number in range, and is never rounded" {
  wrong = each("90.5", "-1", "1000000001", "99999999999999999999", `"90"`)
  expect club_with(`: 90,`, ": {wrong},") fails json.Error { path: "clearance", .. }
}

test "there has to be a row and a step" {
  expect club_with("250, 300, 350, 400, 450, 550", "") fails json.Error { path: "steps", .. }
  expect club_with("800, 800, 800, 800, 1200, 800, 800, 800", "") fails json.Error {
    path: "row_depths",
    ..,
  }
}

test "a railing's name can't disturb the report" {
  name = each("", " ", `a\nb`, `a\tb`, `\u001b[2J`)
  expect club_with("hoarding", name) fails json.Error { path: "railings[0].name", .. }
}
