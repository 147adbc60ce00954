// How high the roof has to be for a finished stand.
import ./stand { Stand }

// The lowest roof that blocks no row, with its edge at the profile's distance. It's none if no row
// is under a roof.
//
// The back row is the highest and the furthest back, so it has least room. That's at the edge if
// its line to the high ball slopes up, but at its eyes if the ball is lower than they are.
pub fn lowest_roof(stand: Stand) -> Int? {
  edge = try stand.site.roof
  back_row = stand.views[stand.views.size - 1]
  limit = try back_row.high_ball.tightest_at_roof()
  edge.height - limit.spare
}
