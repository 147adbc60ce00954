import ./profile { Profile, RoofEdge }
import ./samples { fence, terrace }
import ./site { Site }

fn report_on(given: Profile) -> Text { describe(Stand.lowest(Site(given))) }

test "an open terrace" {
  expect report_on(terrace()) == """
    Row  Step  Floor  Touchline limit  Spare  High ball limit  Spare  View
      1     0      0  nothing              -  nothing              -  clear
      2   360    360  heads in row 1       0  nothing              -  clear
      3   377    737  heads in row 2       0  nothing              -  clear

    The back row's floor is 737 mm above the pitch.
    Every row is clear, and these steps make no lower stand that is.

    """
}

test "a fence blocks the front row, and the roof blocks the back one" {
  given = Profile {
    ..terrace(),
    railings: [fence(1000, 250)],
    roof: RoofEdge { distance: 0, height: 4500 },
  }

  expect report_on(given) == """
    Row  Step  Floor  Touchline limit  Spare  High ball limit  Spare  View
      1     0      0  fence              -10  roof edge          800  BLOCKED
      2   360    360  heads in row 1       0  roof edge          185  clear
      3   377    737  heads in row 2       0  roof edge         -385  BLOCKED

    Row 1's line to the touchline is 10 mm below the top of the fence.
    Row 3's line to the high ball is 385 mm above the roof edge.

    The back row's floor is 737 mm above the pitch.
    Blocked rows: 2 of 3. No choice of these steps clears row 1.

    """
}

test "each kind of thing that blocks a line is named" {
  text = report_on(Profile { ..terrace(), steps: [240], railings: [fence(1000, 250)] })
  expect text.contains(
    "Row 2's line to the touchline is 100 mm short of the clearance over the heads in row 1."
  )
  expect text.contains("Row 2's line to the touchline is 10 mm below the top of the fence.")
}

test "the summary says where the steps run out" {
  text = report_on(Profile { ..terrace(), steps: [360] })
  expect text.ends_with(
    "Blocked rows: 1 of 3. No choice of these steps clears all of rows 1 to 3.\n"
  )
}
