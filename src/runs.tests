import ./profile { OwnSteps, Profile }
import ./samples { terrace }

// Six rows. Those that are numbered in `gangways` have their own steps.
fn runs_with(gangways: [Int], floors: [Length]) -> List<Run> {
  own_steps = gangways.map(row => OwnSteps { row, steps: [300, 600] })
  runs_in(Site(Profile { ..terrace(), row_depths: List.filled(6, 1000), own_steps }), floors)
}

test "a step that comes back after a different one begins a new run" {
  expect runs_with([], [300, 600, 900, 1300, 1600, 1900]) == [
    Run { first_row: 1, last_row: 2, step: 300, count: 2 },
    Run { first_row: 3, last_row: 3, step: 400, count: 1 },
    Run { first_row: 4, last_row: 5, step: 300, count: 2 },
  ]
}

test "equal steps on both sides of a gangway are one run" {
  expect runs_with([4], [0, 300, 600, 1200, 1500, 1800])
    == [Run { first_row: 1, last_row: 5, step: 300, count: 4 }]
}

test "a gangway is in no run, even if its step is the same" {
  expect runs_with([2, 6], [0, 300, 600, 900, 1200, 1500])
    == [Run { first_row: 2, last_row: 4, step: 300, count: 3 }]
  expect runs_with([2, 3, 4, 5, 6], [0, 300, 600, 900, 1200, 1500]) == []
}
