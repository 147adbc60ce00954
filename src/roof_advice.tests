import ./geometry { PositiveLength }
import ./profile { Profile }
import ./samples { two_rows_under_roof }
import ./site { Site }

// The ball is lower than the eyes, so the roof has to be as high as they are.
fn advice_for_eyes_at(eye_height: PositiveLength) -> Text {
  given = Profile { ..two_rows_under_roof(2000, 5000), eye_height, steps: [600] }
  roof_advice(Stand.lowest(Site(given)))
}

test "less than 2,000 mm above the back row's floor is pointed out" {
  expect advice_for_eyes_at(2000) == "For this stand, the roof can be as low as 2600 mm.\n"
  expect advice_for_eyes_at(1999) == """
    For this stand, the roof can be as low as 2599 mm.
    That leaves only 1999 mm above the back row's floor.

    """
}

test "that comes before the warning that no roof height will do" {
  given = Profile { ..two_rows_under_roof(2000, 1000), steps: [100] }
  expect roof_advice(Stand.lowest(Site(given))) == """
    For this stand, the roof has to be raised to 1300 mm.
    That leaves only 1200 mm above the back row's floor.
    No roof height clears every row, so don't build to this one.

    """
}

test "under a height for a clear stand, the room is measured from that stand's floor" {
  given = Profile {
    ..two_rows_under_roof(7000, 1000),
    row_depths: [1000, 1000, 1000],
    steps: [350, 400],
  }

  stand = Stand.lowest(Site(given), 1)
  expect stand.floors == [0, 350, 700]
  expect roof_advice(stand) == """
    For a clear stand, the roof has to be raised to 2000 mm.
    That leaves only 1200 mm above the back row's floor.

    """
}
