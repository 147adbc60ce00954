import ./samples { club, club_json_with }

fn parse_club_with(before: Str, after: Str) -> Profile { parse(club_json_with(before, after)) }

test "the example is read" {
  profile = club()
  expect profile.row_depths == [800, 800, 800, 800, 1200, 800, 800, 800]
  expect profile.railings[1]
    == Railing { name: "gangway rail", height: 800, distance: none, row: 5 }
  expect profile.roof == RoofEdge { distance: 4500, height: 6500 }
}

test "by default the stand is open, and starts at pitch level" {
  profile = parse(
    `{"front": 1, "row_depths": [1], "eye_height": 1, "clearance": 0, "steps": [0],`
      + `"high_ball": {"into_pitch": 0, "height": 0}}`
  )
  expect profile.front_steps == [0] and profile.eye_from_back == 0
  expect profile.railings.is_empty() and profile.roof is none
}

test "a misspelled or repeated roof isn't skipped" {
  expect parse_club_with(`"roof"`, `"rooof"`) fails json.Error { .. }
  expect parse_club_with(`"high_ball"`, `"roof": null, "high_ball"`) fails json.Error { .. }
}

test "a length is a whole number in range, and is never rounded" {
  wrong = each("90.5", "90.0", "9e1", "-1", "1000000001", "99999999999999999999", `"90"`)
  expect parse_club_with(`: 90,`, ": {wrong},") fails json.Error { path: "clearance", .. }
}

test "there has to be a row and a step" {
  expect parse_club_with("250, 300, 350, 400, 450, 550", "") fails json.Error { path: "steps", .. }
  expect parse_club_with("800, 800, 800, 800, 1200, 800, 800, 800", "") fails json.Error {
    path: "row_depths",
    ..,
  }
}

test "a railing's name can't disturb the report" {
  name = each("", " ", `a\nb`, `a\tb`, `\u001b[2J`)
  expect parse_club_with("hoarding", name) fails json.Error { path: "railings[0].name", .. }
}

// The first and last of each range of Default_Ignorable_Code_Point in the Unicode standard.
const ignorable_ranges: List<(u32, u32)> = [
  (0xad, 0xad),
  (0x34f, 0x34f),
  (0x61c, 0x61c),
  (0x115f, 0x1160),
  (0x17b4, 0x17b5),
  (0x180b, 0x180f),
  (0x200b, 0x200f),
  (0x202a, 0x202e),
  (0x2060, 0x206f),
  (0x3164, 0x3164),
  (0xfe00, 0xfe0f),
  (0xfeff, 0xfeff),
  (0xffa0, 0xffa0),
  (0xfff0, 0xfff8),
  (0x1bca0, 0x1bca3),
  (0x1d173, 0x1d17a),
  (0xe0000, 0xe0fff),
]

test "a name with only spaces and default ignorable characters is blank" {
  for (first, last) in ignorable_ranges {
    for code in first..=last {
      c = Char.of(code) else panic("it's a character")
      for name in ["{c}", " {c}\u{a0}\u{200b}{c}\u{3000}"] {
        expect parse_club_with("hoarding", name) fails json.Error { path: "railings[0].name", .. }
      }
    }
  }
}

test "a name that can be seen may have such characters too" {
  name = each("hand\u{ad}rail", "\u{ad} x", "\u{2764}\u{fe0f}")
  expect parse_club_with("hoarding", name).railings[0].name == name
}

test "a name may have spaces, punctuation and any alphabet" {
  name = each("x", "rail no. 2 (east)", "Geländer", "围栏")
  expect parse_club_with("hoarding", name).railings[0].name == name
}

// The claims take each range from Profile's own types, so they wouldn't notice one that's wrong.
// In `blank`, N marks the place of the length in the example's `text`.
table Field      | text: Str         | blank: Str       | least: Int {
  front          | `"front": 5000`   | `"front": N`     | 1
  row_depth      | "1200, 800"       | "N, 800"         | 1
  eye_height     | `_height": 1200`  | `_height": N`    | 1
  eye_from_back  | `_back": 150`     | `_back": N`      | 0
  clearance      | `"clearance": 90` | `"clearance": N` | 0
  front_step     | "600]"            | "N]"             | 0
  step           | "550]"            | "N]"             | 0
  fence_distance | "3500"            | "N"              | 1
  fence_height   | "900"             | "N"              | 0
  roof_distance  | "4500"            | "N"              | 0
  roof_height    | "6500"            | "N"              | 0
  ball_distance  | "34000"           | "N"              | 0
  ball_height    | "15000"           | "N"              | 0
}

fn parse_club_with_length(field: Field, length: Int) -> Profile {
  parse_club_with(field.text, field.blank.replace("N", "{length}"))
}

test "each length is read from its least value up to 1,000 km, and no further" {
  field = each(Field.all)
  expect parse_club_with_length(field, field.least) succeeds
  expect parse_club_with_length(field, 1_000_000_000) succeeds
  expect parse_club_with_length(field, field.least - 1) fails json.Error { .. }
  expect parse_club_with_length(field, 1_000_000_001) fails json.Error { .. }
}
