import ./profile { OwnSteps, Profile }
import ./samples { fence, rail, terrace }

fn floors_for(given: Profile) -> List<Length> { lowest_floors(Site(given)) }

// Row 2 needs a step of exactly 360, and then row 3 needs 376 2/3.
test "each row takes the lowest step that's enough, and never rounds down" {
  expect floors_for(terrace()) == [0, 360, 737]
  expect floors_for(Profile { ..terrace(), steps: [359, 360, 376, 400] }) == [0, 360, 760]
}

test "the steps may be in any order, and repeated" {
  expect floors_for(Profile { ..terrace(), steps: [400, 377, 300, 377, 360] }) == [0, 360, 737]
}

test "a row that no step lifts far enough takes the tallest" {
  expect floors_for(Profile { ..terrace(), steps: [100, 300, 200] }) == [0, 300, 600]
}

test "a fence raises the front row" {
  fenced = Profile { ..terrace(), railings: [fence(3000, 901)], front_steps: [0, 301, 302, 450] }
  expect floors_for(fenced)[0] == 302
}

test "a railing raises the row behind it, but not the row that it stands on" {
  railed = Profile { ..terrace(), railings: [rail(2, 1100)], steps: [360, 377, 484, 600] }
  expect floors_for(railed) == [0, 360, 844]
}

// On the lower step, row 2 would see over the heads in row 1, but not over the edge of its floor.
test "a raised floor raises the row behind it" {
  raised = Profile { ..terrace(), front_steps: [6000], steps: [1560, 1800, 2000] }
  expect floors_for(raised)[..2] == [6000, 7800]
}

test "a row with its own steps takes the lowest of those that's enough, or the tallest" {
  gangway = Profile { ..terrace(), own_steps: [OwnSteps { row: 2, steps: [450, 359, 420] }] }
  expect floors_for(gangway) == [0, 420, 820]

  too_low = Profile { ..terrace(), own_steps: [OwnSteps { row: 3, steps: [100, 200] }] }
  expect floors_for(too_low) == [0, 360, 560]
}
