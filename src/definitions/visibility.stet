// What it means for a row to have a clear view. Only claims use these definitions, and they call
// none of the code that they judge. `floors` has the height of each row's floor, from the front.
import ../geometry { Length, Point, touchline }
import ../site { Railing, Site }

// How far this row's line to `target` is above a point, times the line's horizontal length.
pub spec fn above(
  site: Site,
  floors: [Length],
  row: Int,
  target: Point,
  distance: Int,
  height: Int,
) -> Int {
  require 0 <= row < floors.size <= site.rows.size

  (floors[row] + site.eye_height - target.height) * (distance - target.distance)
    - (height - target.height) * (site.rows[row].eye - target.distance)
}

// The line passes at least the clearance above the eyes of every row in front.
pub spec fn clears_rows(site: Site, floors: [Length], row: Int, target: Point) -> Bool {
  require 0 <= row < floors.size, floors.size == site.rows.size

  every ahead in 0..row {
    above(
      site,
      floors,
      row,
      target,
      site.rows[ahead].eye,
      floors[ahead] + site.eye_height + site.clearance,
    ) >= 0
  }
}

pub spec fn top_of(railing: Railing, floors: [Length]) -> Int {
  require if railing.row is some(row) { row < floors.size }

  if railing.row is some(row) { floors[row] + railing.height } else { railing.height }
}

// The line isn't below the top of any railing between the eye and the pitch.
pub spec fn clears_railings(site: Site, floors: [Length], row: Int, target: Point) -> Bool {
  require 0 <= row < floors.size, floors.size == site.rows.size

  every railing in site.railings {
    if railing.distance < site.rows[row].eye {
      above(site, floors, row, target, railing.distance, top_of(railing, floors)) >= 0
    }
  }
}

// The line isn't below the front edge of this row's floor, or of any floor in front.
pub spec fn clears_floor_edges(site: Site, floors: [Length], row: Int, target: Point) -> Bool {
  require 0 <= row < floors.size, floors.size == site.rows.size

  every under in 0..row + 1 {
    above(site, floors, row, target, site.rows[under].front, floors[under]) >= 0
  }
}

// From the front of the stand back to the eye, the line is never below the floor that's under it.
// This looks at every millimetre of the way, so it doesn't rest on a list of obstacles.
pub spec fn stays_above_stand(site: Site, floors: [Length], row: Int, target: Point) -> Bool {
  require 0 <= row < floors.size, floors.size == site.rows.size

  every under in 0..floors.size {
    every distance in site.rows[under].front..site.rows[under].back {
      if distance < site.rows[row].eye {
        above(site, floors, row, target, distance, floors[under]) >= 0
      }
    }
  }
}

// From the roof's edge back to the eye, the line is always at least `gap` below the roof. This too
// looks at every millimetre of the way.
pub spec fn stays_under_roof(
  site: Site,
  floors: [Length],
  row: Int,
  target: Point,
  gap: Int,
) -> Bool {
  require 0 <= row < floors.size, floors.size == site.rows.size

  if site.roof is some(edge) {
    every distance in edge.distance..site.rows[row].eye + 1 {
      above(site, floors, row, target, distance, edge.height - gap) <= 0
    }
  }
}

// The roof reaches as far forward as the eye, and the line is above it at its edge or at the eye.
pub spec fn hits_roof(site: Site, floors: [Length], row: Int, target: Point) -> Bool {
  require 0 <= row < floors.size, floors.size == site.rows.size

  site.roof is some(edge)
    and edge.distance <= site.rows[row].eye
    and (above(site, floors, row, target, edge.distance, edge.height) > 0
      or floors[row] + site.eye_height > edge.height)
}

pub spec fn sees(site: Site, floors: [Length], row: Int, target: Point) -> Bool {
  require 0 <= row < floors.size, floors.size == site.rows.size

  clears_rows(site, floors, row, target)
    and clears_railings(site, floors, row, target)
    and clears_floor_edges(site, floors, row, target)
    and not hits_roof(site, floors, row, target)
}

pub spec fn has_clear_view(site: Site, floors: [Length], row: Int) -> Bool {
  require 0 <= row < floors.size, floors.size == site.rows.size

  sees(site, floors, row, touchline) and sees(site, floors, row, site.high_ball)
}

// The first `count` rows all have a clear view.
pub spec fn clears(site: Site, floors: [Length], count: Int) -> Bool {
  require count <= floors.size, floors.size == site.rows.size

  every row in 0..count { has_clear_view(site, floors, row) }
}

pub spec fn is_all_clear(site: Site, floors: [Length]) -> Bool {
  require floors.size == site.rows.size

  clears(site, floors, floors.size)
}
