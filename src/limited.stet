// Chooses a stand's heights within a limit on runs. The search clears as many rows as it can, and
// any that are left behind those share one step.
import ./design { lowest_eye, next_floor }
import ./geometry { Length }
import ./profile { RunLimit }
import ./runs { runs_in }
import ./search { Search }
import ./site { Site }

// Returns the height of each row's floor above the pitch.
pub fn floors_within(site: Site, max_runs: RunLimit) -> List<Length> {
  front = Search(site, max_runs).clear_front(max_runs)
  build_behind(site, front, step_behind(site, front, max_runs))
}

fn step_behind(site: Site, front: [Length], max_runs: RunLimit) -> Length {
  runs = runs_in(site, front)
  if runs.size == max_runs { return runs[max_runs - 1].step }

  // A taller step can fail where a lower one works, if it pushes a gangway up to a taller step too.
  steps = site.steps.sorted()
  steps.first_where(step => lifts_rows_behind(site, front, step)) else steps[steps.size - 1]
}

// Whether each row that takes this step sees the touchline over everything in front.
fn lifts_rows_behind(site: Site, front: [Length], step: Length) -> Bool {
  floors = build_behind(site, front, step)
  for row in front.size..floors.size {
    if not site.shares_steps(row) { continue }
    if site.eye(floors, row).height < lowest_eye(site, floors[..row]) { return false }
  }

  true
}

// Completes the stand. Rows that belong to no run are chosen as if there were no limit.
fn build_behind(site: Site, front: [Length], step: Length) -> List<Length> {
  var floors = copy front
  for row in front.size..site.rows.size {
    floors.push(
      if site.shares_steps(row) { floors[row - 1] + step } else { next_floor(site, floors) }
    )
  }

  floors
}
