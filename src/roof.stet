// How high the roof has to be for a finished stand, and for a clear one.
import ./definitions/choices { is_choice }
import ./definitions/roof_heights {
  differs_only_in_roof_height, fits_under, has_row_under_roof, is_lowest_clear_roof, is_lowest_roof,
  is_rerun, no_roof_height_clears,
}
import ./definitions/visibility { above, has_clear_view, is_all_clear, sees, stays_under_roof }
import ./design_proof { no_choice_does_better }
import ./geometry { Length, Point, max_length, touchline }
import ./site { Site }
import ./stand { Stand }

// The lowest roof that blocks no row, with its edge at the profile's distance. It's none if no row
// is under a roof.
//
// The back row is the highest and the furthest back, so it has least room. That's at the edge if
// its line to the high ball slopes up, but at its eyes if the ball is lower than they are.
pub fn lowest_roof(stand: Stand) -> Int? {
  claim (result is not none) == has_row_under_roof(stand.site)
  claim if result is some(height) { is_lowest_roof(stand, height) }

  // Unless the ball is lower than the back row's eyes, it's where that row's line to the ball
  // passes the edge, rounded up.
  spec back = stand.floors.size - 1
  spec ball = stand.site.high_ball
  spec eyes = stand.floors[back] + stand.site.eye_height
  claim if result is some(height) and stand.site.roof is some(edge) {
    if ball.height < eyes {
      height == eyes
    } else {
      above(stand.site, stand.floors, back, ball, edge.distance, height) <= 0
        and above(stand.site, stand.floors, back, ball, edge.distance, height - 1) > 0
    }
  }

  claim never panics

  edge = try stand.site.roof
  back_row = stand.views[stand.views.size - 1]
  gap = try back_row.high_ball.tightest_at_roof()

  // Lowering the roof by its smaller spare leaves it over both ends of the line, but only just.
  spec line = stand.line(back, ball)
  prove line.is_described_by(back_row.high_ball)
  prove line.passes(:roof_edge)
  prove gap.spare == min(line.spare(:roof_edge), line.spare(:roof_at_eyes))
  prove line.spare(:roof_at_eyes) == edge.height - eyes
  lowest = edge.height - gap.spare
  prove above(stand.site, stand.floors, back, ball, edge.distance, lowest) <= 0
  prove lowest == eyes or above(stand.site, stand.floors, back, ball, edge.distance, lowest - 1) > 0
  proof back_row_decides(stand, edge, lowest)
  proof back_row_decides(stand, edge, lowest - 1)
  lowest
}

// A roof's height, and the back row's floor in the stand that's built under it.
pub data ClearRoof { height: Int, back_floor: Length }

// The lowest roof under which this site gets a clear stand, within any limit on runs. It's none if
// no height that a profile may have does that.
//
// The roof affects which stand is chosen, so this starts again under the highest one. That gives
// the lowest back row of any clear stand, and a higher back row never fits under a lower roof.
pub fn lowest_clear_roof(stand: Stand) -> ClearRoof? {
  proved require has_row_under_roof(stand.site)
  claim match result {
    some(roof) => is_lowest_clear_roof(stand, roof.height)
    none => no_roof_height_clears(stand)
  }

  // A blocked stand's roof always has to go up.
  claim if result is some(roof)
      and stand.site.roof is some(edge)
      and not is_all_clear(stand.site, stand.floors) {
    edge.height < roof.height
  }

  claim every other: Stand {
    if result is some(roof) and is_rerun(stand, other) and is_all_clear(other.site, other.floors) {
      other.floors[other.floors.size - 1] == roof.back_floor
    }
  }

  claim never panics

  best = Stand.lowest(stand.site.with_roof_height(max_length), stand.max_runs)
  lowest = try lowest_roof(best)
  back_floor = best.floors[best.floors.size - 1]
  prove every other: Stand {
    if is_rerun(stand, other) and other.site.roof is some(edge) {
      is_all_clear(other.site, other.floors)
          == (is_all_clear(best.site, best.floors) and edge.height >= lowest)
        and if is_all_clear(other.site, other.floors) {
          other.floors[other.floors.size - 1] == back_floor
        }
    }
  } by {
    highest_roof_decides(best, lowest, other)
  }

  if best.is_clear() { ClearRoof { height: lowest, back_floor } } else { none }
}

// Another roof gives a clear stand exactly when the highest does, and that stand fits under it.
// Their back rows are then at the same height.
proof fn highest_roof_decides(best: Stand, lowest: Int, other: Stand) {
  require is_rerun(best, other), has_row_under_roof(best.site), is_lowest_roof(best, lowest)
  require best.site.roof?.height == max_length

  spec height = other.site.roof?.height else 0
  spec back = best.floors.size - 1
  claim is_all_clear(other.site, other.floors)
    == (is_all_clear(best.site, best.floors) and height >= lowest)
  claim if is_all_clear(other.site, other.floors) { other.floors[back] == best.floors[back] }

  if best.site.roof is some(highest) and other.site.roof is some(edge) {
    if is_all_clear(other.site, other.floors) {
      back_row_decides(other, edge, height)
      prove fits_under(other, height)
      higher_roof_fits_too(other, height, max_length)
      stays_clear_if_it_fits(other, best)
      ball = best.site.high_ball
      prove above(best.site, best.floors, back, ball, edge.distance, height)
        <= above(other.site, other.floors, back, ball, edge.distance, height)
      back_row_decides(best, highest, height)
      if height < lowest { higher_roof_fits_too(best, height, lowest - 1) }
    }

    if is_all_clear(best.site, best.floors) and height >= lowest {
      higher_roof_fits_too(best, lowest, height)
      stays_clear_if_it_fits(best, other)
    }
  }
}

proof fn higher_roof_fits_too(stand: Stand, height: Int, higher: Int) {
  require fits_under(stand, height), height <= higher
  claim fits_under(stand, higher)
}

// If a clear stand fits under another roof, the stand for that roof is clear too, and no higher.
proof fn stays_clear_if_it_fits(stand: Stand, other: Stand) {
  require is_rerun(stand, other), is_all_clear(stand.site, stand.floors)
  require other.site.roof is some(edge) and fits_under(stand, edge.height)

  spec back = stand.floors.size - 1
  claim is_all_clear(other.site, other.floors) and other.floors[back] <= stand.floors[back]

  prove is_choice(other.site, other.max_runs, stand.floors)
  prove every row in 0..stand.floors.size { has_clear_view(other.site, stand.floors, row) } by {
    // Each of the row's two lines passes all that it did, and is under the other roof.
    line_stays_clear(stand.site, other.site, stand.floors, row, touchline)
    line_stays_clear(stand.site, other.site, stand.floors, row, stand.site.high_ball)
  }

  no_choice_does_better(other, other.floors.size)
}

proof fn line_stays_clear(site: Site, other: Site, floors: [Length], row: Int, target: Point) {
  require differs_only_in_roof_height(site, other), floors.size == site.rows.size
  require 0 <= row < floors.size, target.distance <= 0, sees(site, floors, row, target)
  require site.roof is some(edge)
    and other.roof is some(moved)
    and stays_under_roof(site, floors, row, target, edge.height - moved.height)
  claim sees(other, floors, row, target)

  if other.roof is some(moved) and moved.distance <= site.rows[row].eye {
    prove above(site, floors, row, target, moved.distance, moved.height) <= 0
    prove above(site, floors, row, target, site.rows[row].eye, moved.height) <= 0
  }
}

// A roof is high enough for everyone exactly when it's over both the back row's eyes and the point
// where that row's line to the high ball passes its edge.
proof fn back_row_decides(stand: Stand, edge: Point, height: Int) {
  require stand.site.roof == edge, edge.distance <= stand.site.rows[stand.floors.size - 1].eye
  claim fits_under(stand, height)
    == (stand.floors[stand.floors.size - 1] + stand.site.eye_height <= height
      and above(
        stand.site,
        stand.floors,
        stand.floors.size - 1,
        stand.site.high_ball,
        edge.distance,
        height,
      ) <= 0)

  (site, floors, back) = (stand.site, stand.floors, stand.floors.size - 1)
  if floors[back] + site.eye_height <= height
      and above(site, floors, back, site.high_ball, edge.distance, height) <= 0 {
    prove every row in 0..floors.size {
      stays_under_roof(site, floors, row, touchline, edge.height - height)
        and stays_under_roof(site, floors, row, site.high_ball, edge.height - height)
    } by {
      floors_never_fall(stand, row, back)
      prove site.rows[row].eye <= site.rows[back].eye
    }
  } else {
    prove above(site, floors, back, site.high_ball, edge.distance, height) > 0
      or above(site, floors, back, site.high_ball, site.rows[back].eye, height) > 0
  }
}

pub proof fn floors_never_fall(stand: Stand, row: Int, behind: Int) {
  require 0 <= row <= behind < stand.floors.size
  claim stand.floors[row] <= stand.floors[behind]

  if row < behind { floors_never_fall(stand, row, behind - 1) }
}
