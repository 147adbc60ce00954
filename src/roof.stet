// How high the roof has to be for a finished stand.
import ./geometry { Point, touchline }
import ./meaning { fits_under, has_row_under_roof, is_lowest_roof }
import ./stand { Stand }
import ./visibility { above, stays_under_roof }

// The lowest roof that blocks no row, with its edge at the profile's distance. It's none if no row
// is under a roof.
//
// The back row is the highest and the furthest back, so it has least room. That's at the edge if
// its line to the high ball slopes up, but at its eyes if the ball is lower than they are.
pub fn lowest_roof(stand: Stand) -> Int? {
  claim (result is not none) == has_row_under_roof(stand.site)
  claim if result is some(height) { is_lowest_roof(stand, height) }

  // Unless the ball is lower than the back row's eyes, it's where that row's line to the ball
  // passes the edge, rounded up.
  spec back = stand.floors.size - 1
  spec ball = stand.site.high_ball
  spec eyes = stand.floors[back] + stand.site.eye_height
  claim if result is some(height) and stand.site.roof is some(edge) {
    if ball.height < eyes {
      height == eyes
    } else {
      above(stand.site, stand.floors, back, ball, edge.distance, height) <= 0
        and above(stand.site, stand.floors, back, ball, edge.distance, height - 1) > 0
    }
  }

  claim never panics

  edge = try stand.site.roof
  back_row = stand.views[stand.views.size - 1]
  limit = try back_row.high_ball.tightest_at_roof()

  // Lowering the roof by its smaller spare leaves it over both ends of the line, but only just.
  spec line = stand.line(back, ball)
  prove line.is_described_by(back_row.high_ball)
  prove line.passes(:roof_edge)
  prove limit.spare == min(line.spare(:roof_edge), line.spare(:roof_at_eyes))
  prove line.spare(:roof_at_eyes) == edge.height - eyes
  lowest = edge.height - limit.spare
  prove above(stand.site, stand.floors, back, ball, edge.distance, lowest) <= 0
  prove lowest == eyes or above(stand.site, stand.floors, back, ball, edge.distance, lowest - 1) > 0
  proof back_row_decides(stand, edge, lowest)
  proof back_row_decides(stand, edge, lowest - 1)
  lowest
}

// A roof is high enough for everyone exactly when it's over both the back row's eyes and the point
// where that row's line to the high ball passes its edge.
proof fn back_row_decides(stand: Stand, edge: Point, height: Int) {
  require stand.site.roof == edge, edge.distance <= stand.site.rows[stand.floors.size - 1].eye
  claim fits_under(stand, height)
    == (stand.floors[stand.floors.size - 1] + stand.site.eye_height <= height
      and above(
        stand.site,
        stand.floors,
        stand.floors.size - 1,
        stand.site.high_ball,
        edge.distance,
        height,
      ) <= 0)

  (site, floors, back) = (stand.site, stand.floors, stand.floors.size - 1)
  if floors[back] + site.eye_height <= height
      and above(site, floors, back, site.high_ball, edge.distance, height) <= 0 {
    prove every row in 0..floors.size {
      stays_under_roof(site, floors, row, touchline, edge.height - height)
        and stays_under_roof(site, floors, row, site.high_ball, edge.height - height)
    } by {
      floors_never_fall(stand, row, back)
      prove site.rows[row].eye <= site.rows[back].eye
    }
  } else {
    prove above(site, floors, back, site.high_ball, edge.distance, height) > 0
      or above(site, floors, back, site.high_ball, site.rows[back].eye, height) > 0
  }
}

proof fn floors_never_fall(stand: Stand, row: Int, behind: Int) {
  require 0 <= row <= behind < stand.floors.size
  claim stand.floors[row] <= stand.floors[behind]

  if row < behind { floors_never_fall(stand, row, behind - 1) }
}
