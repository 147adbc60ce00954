// A quick check of one row's view, for a search that tries many heights. If the rows in front are
// clear, then a line that clears the nearest of them clears all that they do. So their heights
// don't matter, but for the nearest floor's.
import ./definitions/steps { floor_before, is_high_enough }
import ./definitions/visibility { has_clear_view, sees }
import ./design { lowest_eye }
import ./design_proof { high_ball_clears_too }
import ./geometry { Length, Point, touchline }
import ./site { Site }

pub type RowCheck {
  pub readonly site: read Site,
  pub readonly row: Size,
  lowest_front_eye: Int,   // to see over the railings on the ground, if this is row 1
  railing_height: Length,  // of the tallest railing on this row, or 0 for its bare floor edge
}
  claim @row < @site.rows.size
  claim every eye: Int {
    if eye >= 0 { (eye >= @lowest_front_eye) == is_high_enough(@site, [], eye) }
  }
  claim every railing in @site.railings {
    if railing.row == @row { railing.height <= @railing_height }
  }
  claim @railing_height == 0
    or any railing in @site.railings { railing.row == @row and railing.height == @railing_height }

pub fn RowCheck.new(site: Site, row: Int) -> RowCheck {
  require 0 <= row < site.rows.size
  claim result.site == site and result.row == row
  claim never panics

  var railing_height: Length = 0
  for railing in site.railings {
    if railing.row == row { railing_height = max(railing_height, railing.height) }
  }

  RowCheck { site, row, lowest_front_eye: lowest_eye(site, []), railing_height }
}

// Whether the row is clear, one step up from a clear row whose floor is at `below`.
pub fn RowCheck.is_clear(self, below: Length, step: Length) -> Bool {
  claim result == is_clear_behind(@site, @row, below, step)
  claim never panics

  here = @site.rows[@row]
  floor = below + step
  eye = Point { distance: here.eye, height: floor + @site.eye_height }
  is_over_front = if @row == 0 {
    step + @site.eye_height >= @lowest_front_eye
  } else {
    heads = below + @site.eye_height + @site.clearance
    eye.height * @site.rows[@row - 1].eye >= heads * eye.distance
  }

  is_over_front
    and eye.height * here.front >= (floor + @railing_height) * eye.distance
    and is_under_roof(@site.roof, eye, touchline)
    and is_under_roof(@site.roof, eye, @site.high_ball)
}

fn is_under_roof(roof: Point?, eye: Point, target: Point) -> Bool {
  edge = roof else return true
  if edge.distance > eye.distance { return true }
  eye.height <= edge.height
    and (eye.height - target.height) * (edge.distance - target.distance)
      <= (edge.height - target.height) * (eye.distance - target.distance)
}

// All that a row needs, if the one in front is clear and has its floor at `below`.
pub spec fn is_clear_behind(site: Site, row: Int, below: Int, step: Int) -> Bool {
  opaque

  require 0 <= row < site.rows.size

  sees_over_nearest(site, row, below, step)
    and sees_over_own_row(site, row, below + step)
    and not meets_roof(site, row, below + step, touchline)
    and not meets_roof(site, row, below + step, site.high_ball)
}

spec fn sees_over_nearest(site: Site, row: Int, below: Int, step: Int) -> Bool {
  require 0 <= row < site.rows.size

  if row == 0 { return is_high_enough(site, [], step + site.eye_height) }
  (below + step + site.eye_height) * site.rows[row - 1].eye
    >= (below + site.eye_height + site.clearance) * site.rows[row].eye
}

spec fn sees_over_own_row(site: Site, row: Int, floor: Int) -> Bool {
  require 0 <= row < site.rows.size

  here = site.rows[row]
  (floor + site.eye_height) * here.front >= floor * here.eye and every railing in site.railings {
    if railing.row == row {
      (floor + site.eye_height) * here.front >= (floor + railing.height) * here.eye
    }
  }
}

spec fn meets_roof(site: Site, row: Int, floor: Int, target: Point) -> Bool {
  require 0 <= row < site.rows.size

  site.roof is some(edge)
    and edge.distance <= site.rows[row].eye
    and (floor + site.eye_height > edge.height
      or (floor + site.eye_height - target.height) * (edge.distance - target.distance)
        > (edge.height - target.height) * (site.rows[row].eye - target.distance))
}

// A clear row stays clear if it sinks together with the floor in front.
pub proof fn stays_clear_if_lower(
  site: Site,
  row: Int,
  below: Length,
  lower: Length,
  step: Length,
) {
  require 0 <= row < site.rows.size, lower <= below, is_clear_behind(site, row, below, step)
  claim is_clear_behind(site, row, lower, step)
}

// Behind a clear row, the quick check gives the same verdict as the full one.
pub proof fn agrees_with_full_check(site: Site, floors: [Length], row: Int) {
  require floors.size == site.rows.size, 0 <= row < floors.size
  require if row > 0 { has_clear_view(site, floors, row - 1) }

  spec below = floor_before(floors, row)
  claim has_clear_view(site, floors, row) == is_clear_behind(site, row, below, floors[row] - below)

  if is_clear_behind(site, row, below, floors[row] - below) {
    nearest_row_is_enough(site, floors, row)
    high_ball_clears_too(site, floors, row)
  }
}

proof fn nearest_row_is_enough(site: Site, floors: [Length], row: Int) {
  require floors.size == site.rows.size, 0 <= row < floors.size
  require if row > 0 { sees(site, floors, row - 1, touchline) }
  require sees_over_nearest(
    site,
    row,
    floor_before(floors, row),
    floors[row] - floor_before(floors, row),
  )
  claim is_high_enough(site, floors[..row], floors[row] + site.eye_height)
}
