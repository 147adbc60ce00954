// What counts as a choice of steps, and what it means that none does better. Only claims use these
// definitions, and they call none of the code that they judge.
import ../geometry { Length }
import ../profile { RunLimit }
import ../site { Site }
import ./steps { run_steps, uses_available_steps }
import ./visibility { clears, is_all_clear }

// A whole stand, with each step from its row's list, and no more runs than are allowed.
pub spec fn is_choice(site: Site, max_runs: RunLimit?, floors: [Length]) -> Bool {
  floors.size == site.rows.size
    and uses_available_steps(site, floors)
    and if max_runs is some(limit) { run_steps(site, floors).size <= limit }
}

pub spec fn no_choice_clears(site: Site, max_runs: RunLimit?, count: Int) -> Bool {
  require count <= site.rows.size

  every other: List<Length> {
    not (is_choice(site, max_runs, other) and clears(site, other, count))
  }
}

pub spec fn no_clear_choice_is_lower(site: Site, floors: [Length]) -> Bool {
  require floors.size == site.rows.size

  every other: List<Length> {
    if is_choice(site, none, other) and is_all_clear(site, other) {
      every row in 0..floors.size { floors[row] <= other[row] }
    }
  }
}

pub spec fn no_back_row_is_lower(site: Site, max_runs: RunLimit, floors: [Length]) -> Bool {
  require floors.size == site.rows.size

  every other: List<Length> {
    if is_choice(site, max_runs, other) and is_all_clear(site, other) {
      floors[floors.size - 1] <= other[floors.size - 1]
    }
  }
}
