// A slow, plain model of the limit on runs. It looks at every way to build the rows, and shares
// neither code nor definitions with the program or its proofs.
import ./geometry { Length }
import ./model { model_is_clear, model_steps }
import ./profile { Profile }

pub fn is_skipped(given: Profile, row: Int) -> Bool {
  row == 0 or given.own_steps.any(own => own.row == row + 1)
}

// The rows of each run.
pub fn model_runs(given: Profile, floors: [Length]) -> List<List<Int>> {
  rows = List.filled_by(floors.size, row => row).filter(row => not is_skipped(given, row))
  rows.chunks_by(row => floors[row] - floors[row - 1]).map(run => copy run)
}

// Every way to build some rows from the front so that they're all clear, including no rows.
pub fn clear_fronts(given: Profile) -> List<List<Length>> {
  var fronts: List<List<Length>> = [[]]
  for row in 0..given.row_depths.size {
    for front in fronts.filter(found => found.size == row) {
      for step in model_steps(given, row) {
        floors = front + [(front.last() else 0) + step]
        if model_is_clear(given, floors, row) { fronts.push(floors) }
      }
    }
  }

  fronts
}

pub fn best_front(given: Profile, fronts: [List<Length>], limit: Int) -> List<Length> {
  allowed = fronts.filter(floors => model_runs(given, floors).size <= limit)
  best = allowed.min_by(floors => {
    back_floor = floors.get(given.row_depths.size - 1) else 0
    (-floors.size, back_floor, model_runs(given, floors).size, floors.reversed())
  })

  best else panic("building no rows is always allowed")
}
