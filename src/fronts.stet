// Steps in the proof that the search is right: what it means for some rows from the front to be the
// best that a limit on runs allows. A front has the floors of those rows, and may stop short of the
// back row. Nothing here runs.
import ./definitions/steps { available_steps, floor_before, run_steps, uses_available_steps }
import ./definitions/visibility { clears }
import ./geometry { Length }
import ./row_check { agrees_with_full_check, is_clear_behind }
import ./site { Site }

// This row's step is from its list, and it's clear if the rows in front are.
pub spec fn is_good_step(site: Site, row: Int, below: Int, floor: Int) -> Bool {
  require 0 <= row < site.rows.size

  available_steps(site, row).any(step => floor == below + step)
    and is_clear_behind(site, row, below, floor - below)
}

pub spec fn is_clear_front(site: Site, front: [Length]) -> Bool {
  front.size <= site.rows.size and every row in 0..front.size {
    is_good_step(site, row, floor_before(front, row), front[row])
  }
}

pub spec fn is_allowed_front(site: Site, limit: Int, front: [Length]) -> Bool {
  is_clear_front(site, front) and run_steps(site, front).size <= limit
}

// No allowed front has more rows, and if this one has them all, none has a lower back row.
pub spec fn is_best_front(site: Site, limit: Int, front: [Length]) -> Bool {
  is_allowed_front(site, limit, front) and every other: List<Length> {
    if is_allowed_front(site, limit, other) {
      other.size <= front.size
        and if other.size == site.rows.size { front[other.size - 1] <= other[other.size - 1] }
    }
  }
}

// A whole stand that keeps to the limit, and begins with a best front.
pub spec fn is_best_within(site: Site, limit: Int, floors: [Length]) -> Bool {
  floors.size == site.rows.size
    and run_steps(site, floors).size <= limit
    and any count in 0..floors.size + 1 { is_best_front(site, limit, floors[..count]) }
}

// Checking each row against the one in front is the same as checking all of their views.
pub proof fn clear_front_has_clear_views(site: Site, floors: [Length], count: Int) {
  require floors.size == site.rows.size,
    0 <= count <= floors.size,
    uses_available_steps(site, floors)
  claim is_clear_front(site, floors[..count]) == clears(site, floors, count)

  if count > 0 {
    row = count - 1
    clear_front_has_clear_views(site, floors, row)
    if clears(site, floors, row) { agrees_with_full_check(site, floors, row) }
  }
}
