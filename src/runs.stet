// Runs of equal steps. Row 1 and rows with their own steps belong to no run, and don't end one.
import ./definitions/steps { run_steps, uses_available_steps }
import ./geometry { Length }
import ./site { Site }

// Its rows are indexes. `count` leaves out any rows between them that have their own steps.
pub data Run { first_row: Size, last_row: Size, step: Int, count: Size }

// `floors` may stop short of the back row.
pub fn runs_in(site: Site, floors: [Length]) -> List<Run> {
  require floors.size <= site.rows.size
  claim result.map(run => run.step) == run_steps(site, floors)
  claim never panics

  var runs = List<Run>()
  for row in 0..floors.size {
    invariant every run in runs { run.count <= row }

    if not site.shares_steps(row) { continue }
    step = floors[row] - floors[row - 1]
    if edit runs.last() is some(run) and run.step == step {
      run.last_row = row
      run.count += 1
    } else {
      runs.push(Run { first_row: row, last_row: row, step, count: 1 })
    }
  }

  runs
}

pub proof fn fewer_rows_have_no_more_runs(site: Site, floors: [Length], count: Int) {
  require 0 <= count <= floors.size <= site.rows.size
  claim run_steps(site, floors[..count]).size <= run_steps(site, floors).size
  decreases floors.size

  if count < floors.size {
    fewer_rows_have_no_more_runs(site, floors[..floors.size - 1], count)
  }
}

pub proof fn runs_use_shared_steps(site: Site, floors: [Length]) {
  require floors.size <= site.rows.size, uses_available_steps(site, floors)
  claim every step in run_steps(site, floors) {
    any listed in site.steps { listed == step }
  }

  decreases floors.size

  if floors.size > 0 { runs_use_shared_steps(site, floors[..floors.size - 1]) }
}
