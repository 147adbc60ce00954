import ./profile { HighBall, Profile, RoofEdge }
import ./samples { fence, rail, terrace, two_rows_under_roof }
import ./site { Site }

fn report_on(given: Profile) -> Text { describe(Stand.lowest(Site(given))) }

test "an open terrace" {
  expect report_on(terrace()) == """
    Row  Step  Floor  Touchline limit  Spare  High ball limit  Spare  View
      1     0      0  nothing              -  nothing              -  clear
      2   360    360  heads in row 1       0  nothing              -  clear
      3   377    737  heads in row 2       0  nothing              -  clear

    The back row's floor is 737 mm above the pitch.
    Every row is clear, and these steps make no lower stand that is.

    """
}

test "a fence blocks the front row, and the roof blocks the back one" {
  given = Profile {
    ..terrace(),
    railings: [fence(1000, 250)],
    roof: RoofEdge { distance: 0, height: 4500 },
  }

  expect report_on(given) == """
    Row  Step  Floor  Touchline limit  Spare  High ball limit  Spare  View
      1     0      0  fence              -10  roof edge          800  BLOCKED
      2   360    360  heads in row 1       0  roof edge          185  clear
      3   377    737  heads in row 2       0  roof edge         -385  BLOCKED

    Row 1's line to the touchline is 10 mm below the top of the fence.
    Row 3's line to the high ball is 385 mm above the roof edge.

    The back row's floor is 737 mm above the pitch.
    Blocked rows: 2 of 3. No choice of these steps clears row 1.

    """
}

test "each kind of thing that blocks a line is named" {
  text = report_on(Profile { ..terrace(), steps: [240], railings: [fence(1000, 250)] })
  expect text.contains(
    "Row 2's line to the touchline is 100 mm short of the clearance over the heads in row 1."
  )
  expect text.contains("Row 2's line to the touchline is 10 mm below the top of the fence.")
}

// The eyes are 5 m from the touchline and 1,200 mm up. The line to the high ball rises 1 in 2.
test "every railing that blocks a line is named, in the profile's order" {
  railings = [
    rail(1, 1800),
    fence(1000, 240),
    fence(2000, 500),
    fence(3000, 2900),
    fence(2000, 500),
  ]
  text = report_on(Profile { ..terrace(), row_depths: [1000], railings })
  expect text.split_text("\n\n").get(1) == """
    Row 1's line to the touchline is 840 mm below the top of the rail.
    Row 1's line to the touchline is 20 mm below the top of the fence.
    Row 1's line to the touchline is 2180 mm below the top of the fence.
    Row 1's line to the touchline is 20 mm below the top of the fence.
    Row 1's line to the high ball is 100 mm below the top of the rail.
    Row 1's line to the high ball is 700 mm below the top of the fence.
    """
}

test "the summary says where the steps run out" {
  text = report_on(Profile { ..terrace(), steps: [360] })
  expect text.ends_with(
    "Blocked rows: 1 of 3. No choice of these steps clears all of rows 1 to 3.\n"
  )
}

test "eyes that are exactly at the roof's height are clear" {
  expect report_on(two_rows_under_roof(2000, 1600)) == """
    Row  Step  Floor  Touchline limit   Spare  High ball limit   Spare  View
      1     0      0  roof at the eyes    400  roof at the eyes    400  clear
      2   400    400  roof at the eyes      0  roof at the eyes      0  clear

    The back row's floor is 400 mm above the pitch.
    Every row is clear, and these steps make no lower stand that is.

    """
}

test "eyes that are a millimetre above the roof are blocked" {
  expect report_on(two_rows_under_roof(2000, 1599)) == """
    Row  Step  Floor  Touchline limit   Spare  High ball limit   Spare  View
      1     0      0  roof at the eyes    399  roof at the eyes    399  clear
      2   400    400  roof at the eyes     -1  roof at the eyes     -1  BLOCKED

    Row 2's eyes are 1 mm above the roof.

    The back row's floor is 400 mm above the pitch.
    Blocked rows: 1 of 2. No choice of these steps clears all of rows 1 to 2.

    """
}

test "where the eyes are straight above the roof edge, it's the edge that's named" {
  expect report_on(two_rows_under_roof(6000, 1500)) == """
    Row  Step  Floor  Touchline limit  Spare  High ball limit  Spare  View
      1     0      0  nothing              -  nothing              -  clear
      2   400    400  roof edge         -100  roof edge         -100  BLOCKED

    Row 2's line to the touchline is 100 mm above the roof edge.
    Row 2's line to the high ball is 100 mm above the roof edge.
    Row 2's eyes are 100 mm above the roof.

    The back row's floor is 400 mm above the pitch.
    Blocked rows: 1 of 2. No choice of these steps clears all of rows 1 to 2.

    """
}

test "the sentence on a row's eyes follows its others, and a row in front of the roof has none" {
  given = Profile { ..two_rows_under_roof(5500, 1100), row_depths: [1000, 1000, 1000] }
  expect report_on(given) == """
    Row  Step  Floor  Touchline limit   Spare  High ball limit   Spare  View
      1     0      0  nothing               -  nothing               -  clear
      2   400    400  roof at the eyes   -500  roof at the eyes   -500  BLOCKED
      3   400    800  roof at the eyes   -900  roof at the eyes   -900  BLOCKED

    Row 2's line to the touchline is 367 mm above the roof edge.
    Row 2's line to the high ball is 475 mm above the roof edge.
    Row 2's eyes are 500 mm above the roof.
    Row 3's line to the touchline is 472 mm above the roof edge.
    Row 3's line to the high ball is 785 mm above the roof edge.
    Row 3's eyes are 900 mm above the roof.

    The back row's floor is 800 mm above the pitch.
    Blocked rows: 2 of 3. No choice of these steps clears all of rows 1 to 2.

    """
}

test "a line that slopes up from the eyes is closest to the roof at its edge" {
  high_ball = HighBall { into_pitch: 20_000, height: 10_000 }
  expect report_on(Profile { ..two_rows_under_roof(3000, 5000), high_ball }) == """
    Row  Step  Floor  Touchline limit   Spare  High ball limit  Spare  View
      1     0      0  roof at the eyes   3800  roof edge         3096  clear
      2   400    400  heads in row 1       43  roof edge         2430  clear

    The back row's floor is 400 mm above the pitch.
    Every row is clear, and these steps make no lower stand that is.

    """
}

test "a level line is as close to the roof at the eyes as at the edge, and the edge is named" {
  high_ball = HighBall { into_pitch: 6000, height: 1200 }
  text = report_on(Profile { ..two_rows_under_roof(2000, 1600), high_ball })
  expect text.contains(
    "  1     0      0  roof at the eyes    400  roof edge           400  clear\n"
  )
}

test "a stand with no runs has only the table of limits on runs" {
  stand = Stand.lowest(Site(Profile { ..terrace(), row_depths: [1000] }), 2)
  expect describe(stand) == """
    Row  Step  Floor  Touchline limit  Spare  High ball limit  Spare  View
      1     0      0  nothing              -  nothing              -  clear

    Most runs  Back row's floor
            1                 0
            2                 0
          any                 0

    The back row's floor is 0 mm above the pitch.
    Every row is clear, and within the limit on runs no clear stand has a lower back row.

    """
}
