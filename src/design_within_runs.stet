// Chooses a stand's heights within a limit on runs. The search clears as many rows as it can, and
// any that are left behind those share one step.
import ./definitions/steps { floor_before, run_steps, uses_available_steps }
import ./design { lowest_eye, next_floor }
import ./fronts { is_best_within }
import ./geometry { Length, max_length }
import ./profile { RunLimit }
import ./runs { runs_in, runs_use_shared_steps }
import ./search { Search }
import ./site { Site }

// Returns the height of each row's floor above the pitch.
pub fn floors_within(site: Site, max_runs: RunLimit) -> List<Length> {
  claim result.size == site.rows.size and uses_available_steps(site, result)
  claim is_best_within(site, max_runs, result)
  claim never panics

  front = Search(site, max_runs).clear_front(max_runs)
  build_behind(site, front, step_behind(site, front, max_runs))
}

fn step_behind(site: Site, front: [Length], max_runs: RunLimit) -> Length {
  proved require front.size <= site.rows.size and uses_available_steps(site, front)
  claim site.steps.has(result)
  claim if run_steps(site, front).size == max_runs {
    run_steps(site, front)[max_runs - 1] == result
  }

  claim never panics

  proof runs_use_shared_steps(site, front)
  runs = runs_in(site, front)
  if runs.size == max_runs { return runs[max_runs - 1].step }

  // A taller step can fail where a lower one works, if it pushes a gangway up to a taller step too.
  steps = site.steps.sorted()
  steps.first_where(step => lifts_rows_behind(site, front, step)) else steps[steps.size - 1]
}

// Whether each row that takes this step sees the touchline over everything in front.
fn lifts_rows_behind(site: Site, front: [Length], step: Length) -> Bool {
  proved require front.size <= site.rows.size and uses_available_steps(site, front)
  proved require site.steps.has(step)
  claim never panics

  floors = build_behind(site, front, step)
  for row in front.size..floors.size {
    if not site.shares_steps(row) { continue }
    if site.eye(floors, row).height < lowest_eye(site, floors[..row]) { return false }
  }

  true
}

// Completes the stand. Rows that belong to no run are chosen as if there were no limit.
fn build_behind(site: Site, front: [Length], step: Length) -> List<Length> {
  proved require front.size <= site.rows.size and uses_available_steps(site, front)
  proved require site.steps.has(step)
  claim result.size == site.rows.size and result[..front.size] == front
  claim uses_available_steps(site, result) and adds_a_run_at_most(site, front, step, result)
  claim never panics

  proof stays_in_range(site, front, front.size)
  var floors = copy front
  for row in front.size..site.rows.size {
    invariant floors.size == row and floors[..front.size] == front
    invariant floor_before(floors, row) * site.rows.size <= row * max_length
    invariant uses_available_steps(site, floors) and adds_a_run_at_most(site, front, step, floors)

    floors.push(
      if site.shares_steps(row) { floors[row - 1] + step } else { next_floor(site, floors) }
    )
  }

  floors
}

// The only run that `floors` may add has this step, and then the front's last run doesn't.
spec fn adds_a_run_at_most(site: Site, front: [Length], step: Length, floors: [Length]) -> Bool {
  require front.size <= site.rows.size, floors.size <= site.rows.size

  (before, after) = (run_steps(site, front), run_steps(site, floors))
  after == before
    or (after.size == before.size + 1
      and after[before.size] == step
      and (before.size == 0 or before[before.size - 1] != step))
}

proof fn stays_in_range(site: Site, floors: [Length], count: Int) {
  require 0 <= count <= floors.size <= site.rows.size, uses_available_steps(site, floors)
  claim floor_before(floors, count) * site.rows.size <= count * max_length

  if count > 0 { stays_in_range(site, floors, count - 1) }
}
