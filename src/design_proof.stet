// Steps in the proof that a Stand is the lowest there is, whether design.stet chose it one row at a
// time or design_within_runs.stet searched for it. Nothing here runs.
import ./definitions/choices {
  is_choice, no_back_row_is_lower, no_choice_clears, no_clear_choice_is_lower,
}
import ./definitions/steps { floor_before, is_high_enough, takes_lowest_step, uses_available_steps }
import ./definitions/visibility {
  above, clears, clears_floor_edges, clears_railings, clears_rows, has_clear_view, sees,
}
import ./fronts { clear_front_has_clear_views, is_best_front, is_best_within }
import ./geometry { Length, touchline }
import ./profile { RunLimit }
import ./runs { fewer_rows_have_no_more_runs }
import ./site { Site }
import ./stand { Stand }

// What the closing sentences say about other choices of steps is true of any Stand.
pub proof fn no_choice_does_better(stand: Stand, count: Int) {
  require 0 <= count <= stand.floors.size
  claim if not clears(stand.site, stand.floors, count) {
    no_choice_clears(stand.site, stand.max_runs, count)
  }

  claim if count == stand.floors.size {
    match stand.max_runs {
      some(limit) => no_back_row_is_lower(stand.site, limit, stand.floors)
      none => no_clear_choice_is_lower(stand.site, stand.floors)
    }
  }

  prove every other: List<Length> {
    if is_choice(stand.site, stand.max_runs, other) and clears(stand.site, other, count) {
      clears(stand.site, stand.floors, count)
        and (if count == other.size { stand.floors[count - 1] <= other[count - 1] })
        and if stand.max_runs is none {
          every row in 0..count { stand.floors[row] <= other[row] }
        }
    }
  } by {
    match stand.max_runs {
      some(limit) => nothing_within_limit_is_better(stand.site, limit, stand.floors, other, count)
      none => stays_clear_and_lower(stand.site, stand.floors, other, count)
    }
  }
}

proof fn nothing_within_limit_is_better(
  site: Site,
  limit: RunLimit,
  floors: [Length],
  other: [Length],
  count: Int,
) {
  require is_best_within(site, limit, floors), uses_available_steps(site, floors)
  require is_choice(site, limit, other), 0 <= count <= other.size, clears(site, other, count)
  claim clears(site, floors, count)
  claim if count == other.size { floors[count - 1] <= other[count - 1] }

  clear_front_has_clear_views(site, other, count)
  fewer_rows_have_no_more_runs(site, other, count)
}

// The stand's first `front.size` rows are clear, and then it's blocked, or else it's as high as
// `front`.
pub spec fn ends_like(stand: Stand, front: [Length]) -> Bool {
  front.size <= stand.floors.size
    and clears(stand.site, stand.floors, front.size)
    and if front.size < stand.floors.size {
      not has_clear_view(stand.site, stand.floors, front.size)
    } else {
      stand.floors[front.size - 1] == front[front.size - 1]
    }
}

// Any best front tells how the stand for that limit turns out.
pub proof fn ends_as_best_front_does(stand: Stand, limit: RunLimit, front: [Length]) {
  require stand.max_runs == limit, is_best_front(stand.site, limit, front)
  claim ends_like(stand, front)

  (site, floors) = (stand.site, stand.floors)
  prove every count in 0..floors.size + 1 {
    if is_best_front(site, limit, floors[..count]) { ends_like(stand, front) }
  } by {
    if count < floors.size {
      clear_front_has_clear_views(site, floors, count + 1)
      fewer_rows_have_no_more_runs(site, floors, count + 1)
    }
  }
}

pub proof fn unlimited_stands_end_alike(stand: Stand, other: Stand, count: Int) {
  require stand.site == other.site, stand.max_runs is none, other.max_runs is none
  require 0 <= count <= other.floors.size, ends_like(other, other.floors[..count])
  claim ends_like(stand, other.floors[..count])

  stays_clear_and_lower(stand.site, stand.floors, other.floors, count)
  next = min(count + 1, stand.floors.size)
  if clears(stand.site, stand.floors, next) {
    stays_clear_and_lower(stand.site, other.floors, stand.floors, next)
  }
}

pub proof fn stays_clear_and_lower(site: Site, floors: [Length], other: [Length], count: Int) {
  require floors.size == site.rows.size, other.size == site.rows.size, 0 <= count <= other.size
  require uses_available_steps(site, other)
  require every row in 0..count { takes_lowest_step(site, floors, row) }
  require clears(site, other, count)
  claim every row in 0..count {
    has_clear_view(site, floors, row) and floors[row] <= other[row]
  }

  if count > 0 {
    last = count - 1
    stays_clear_and_lower(site, floors, other, last)
    same_step_is_enough(site, floors, other, last)
    lower_row_is_clear(site, floors, other, last)
  }
}

// The step that the other stand takes to this row is also enough from our floor, which is no
// higher.
proof fn same_step_is_enough(site: Site, floors: [Length], other: [Length], row: Int) {
  require floors.size == site.rows.size, other.size == site.rows.size, 0 <= row < other.size
  require sees(site, other, row, touchline)
  require if row > 0 {
    floors[row - 1] <= other[row - 1] and sees(site, floors, row - 1, touchline)
  }

  spec eye = floor_before(floors, row) + other[row] - floor_before(other, row) + site.eye_height
  claim is_high_enough(site, floors[..row], eye)

  if row > 0 {
    distance = site.rows[row].eye
    near_distance = site.rows[row - 1].eye
    near_eye = floors[row - 1] + site.eye_height

    // It clears the nearest row, and so it clears everything that that row clears.
    prove eye * near_distance >= (near_eye + site.clearance) * distance
  }
}

// So long as it stays high enough for what's in front, a row loses nothing by being lower.
proof fn lower_row_is_clear(site: Site, floors: [Length], other: [Length], row: Int) {
  require floors.size == site.rows.size, other.size == site.rows.size, 0 <= row < other.size
  require has_clear_view(site, other, row), floors[row] <= other[row]
  require is_high_enough(site, floors[..row], floors[row] + site.eye_height)
  claim has_clear_view(site, floors, row)

  // This row's floor and railings sink with it, and faster than the line above them does.
  prove clears_floor_edges(site, floors, row, touchline)
  prove clears_railings(site, floors, row, touchline) by {
    prove every railing in site.railings {
      if railing.row == row {
        above(site, other, row, touchline, railing.distance, other[row] + railing.height) >= 0
          and above(site, floors, row, touchline, railing.distance, floors[row] + railing.height)
            >= 0
      }
    }
  }

  // This is why the steps can be chosen for the touchline alone.
  high_ball_clears_too(site, floors, row)
}

// Behind the touchline, the line to a high ball is never below the line to the touchline.
pub proof fn high_ball_clears_too(site: Site, floors: [Length], row: Int) {
  require floors.size == site.rows.size, 0 <= row < floors.size
  require clears_rows(site, floors, row, touchline), clears_railings(site, floors, row, touchline)
  require clears_floor_edges(site, floors, row, touchline)
  claim clears_rows(site, floors, row, site.high_ball)
  claim clears_railings(site, floors, row, site.high_ball)
  claim clears_floor_edges(site, floors, row, site.high_ball)
}
