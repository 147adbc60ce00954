import ./model_stand { model_floors_within }
import ./profile { OwnSteps, Profile, RoofEdge }
import ./samples { fence, profiles_with_max_runs, terrace, terrace_with_roof }

fn floors_for(given: Profile, max_runs: RunLimit) -> List<Length> {
  floors_within(Site(given), max_runs)
}

// The roof's edge is over row 3, and lower than its eyes.
fn back_row_blocked() -> Profile { terrace_with_roof(distance: 7000, height: 1000) }

test "with no run left, the rows behind the clear ones keep the last run's step" {
  expect floors_for(back_row_blocked(), 1) == [0, 360, 720]
}

test "with a run left, they take the lowest step that's enough, or else the tallest" {
  expect floors_for(back_row_blocked(), 2) == [0, 360, 737]
  expect floors_for(Profile { ..back_row_blocked(), steps: [370, 360] }, 2) == [0, 360, 730]
}

test "one step has to be enough for all of them" {
  expect floors_for(Profile { ..terrace(), railings: [fence(1000, 250)] }, 2) == [0, 400, 800]
}

test "a gangway among them is chosen by itself, and needn't be high enough" {
  fenced = Profile { ..terrace(), railings: [fence(1000, 250)] }
  expect floors_for(Profile { ..fenced, own_steps: [OwnSteps { row: 3, steps: [100, 200] }] }, 1)
    == [0, 360, 560]
}

// After a step of 450, the gangway needs its 2,000, and then 450 isn't enough for row 4.
test "the lowest step that's enough is found, even if a taller one isn't enough" {
  given = Profile {
    ..terrace(),
    row_depths: [1000, 1000, 1000, 1000],
    steps: [400, 450, 700],
    own_steps: [OwnSteps { row: 3, steps: [384, 2000] }],
    roof: RoofEdge { distance: 0, height: 0 },
  }

  expect floors_for(given, 1) == [0, 400, 784, 1184]
}

test "the stand agrees with a plain model, clear or not" (seed: u64) {
  for given in profiles_with_max_runs(seed, 10) {
    max_runs = given.max_runs else panic("each has a limit")
    expect floors_for(given, max_runs) == model_floors_within(given, max_runs)
  }
}
