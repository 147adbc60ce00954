// What it means for some rows from the front to be the best that a limit on runs allows. Only
// claims use these definitions. A front has the floors of those rows, and may stop short of the
// back row.
import ./design { available_steps, floor_before }
import ./geometry { Length }
import ./row_check { is_clear_behind }
import ./runs { run_steps }
import ./site { Site }

// This row's step is from its list, and it's clear if the rows in front are.
pub spec fn is_good_step(site: Site, row: Int, below: Int, floor: Int) -> Bool {
  require 0 <= row < site.rows.size

  available_steps(site, row).any(step => floor == below + step)
    and is_clear_behind(site, row, below, floor - below)
}

pub spec fn is_clear_front(site: Site, front: [Length]) -> Bool {
  front.size <= site.rows.size and every row in 0..front.size {
    is_good_step(site, row, floor_before(front, row), front[row])
  }
}

pub spec fn is_allowed_front(site: Site, limit: Int, front: [Length]) -> Bool {
  is_clear_front(site, front) and run_steps(site, front).size <= limit
}

// No allowed front has more rows, and if this one has them all, none has a lower back row.
pub spec fn is_best_front(site: Site, limit: Int, front: [Length]) -> Bool {
  is_allowed_front(site, limit, front) and every other: List<Length> {
    if is_allowed_front(site, limit, other) {
      other.size <= front.size
        and if other.size == site.rows.size { front[other.size - 1] <= other[other.size - 1] }
    }
  }
}
