// A slow, plain model of which stand a profile gets. It shares neither code nor definitions with
// the program or its proofs.
import ./geometry { Length }
import ./model { every_stand, model_is_clear, model_steps, model_touchline }
import ./model_gaps { model_gaps }
import ./model_runs { best_front, clear_fronts, is_skipped, model_runs }
import ./profile { Profile }

pub fn chosen_floors(given: Profile) -> List<Length> {
  if given.max_runs is some(limit) {
    model_floors_within(given, limit)
  } else {
    model_floors(given, [])
  }
}

fn sees_over_front(given: Profile, floors: [Length], row: Int) -> Bool {
  model_gaps(given, floors, row, model_touchline).all(gap => gap.spare >= 0 or not gap.is_ahead)
}

// Adds the rows behind `front`. It tries each row's steps from the lowest, and is left with the
// tallest if none is enough.
fn model_floors(given: Profile, front: [Length]) -> List<Length> {
  var floors = copy front
  for row in front.size..given.row_depths.size {
    below = floors.last() else 0
    floors.push(0)
    for step in model_steps(given, row).sorted() {
      floors[row] = below + step
      if sees_over_front(given, floors, row) { break }
    }
  }

  floors
}

pub fn model_floors_within(given: Profile, limit: Int) -> List<Length> {
  front = best_front(given, clear_fronts(given), limit)
  runs = model_runs(given, front)
  var steps = given.steps.sorted()
  if runs.size == limit {
    row = runs[limit - 1][0]
    steps = [front[row] - front[row - 1]]
  }

  var floors = List<Length>()
  for step in steps {
    floors = model_floors(Profile { ..given, steps: [step] }, front)
    behind = List.filled_by(floors.size, row => row).filter(row => row >= front.size)
    if behind.all(row => is_skipped(given, row) or sees_over_front(given, floors, row)) { break }
  }

  floors
}

// The most rows from the front that any stand that's allowed gives a clear view.
pub fn most_clear_rows(given: Profile) -> Int {
  if given.max_runs is some(limit) { return best_front(given, clear_fronts(given), limit).size }

  counts = every_stand(given).map(floors => {
    verdicts = List.filled_by(floors.size, row => model_is_clear(given, floors, row))
    verdicts.find(false) else floors.size
  })

  counts.max() else panic("there's always a stand")
}
