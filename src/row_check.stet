// A quick check of one row's view, for a search that tries many heights. If the rows in front are
// clear, then a line that clears the nearest of them clears all that they do. So their heights
// don't matter, but for the nearest floor's.
import ./design { is_high_enough, lowest_eye }
import ./geometry { Length, Point, touchline }
import ./site { Site }

pub type RowCheck {
  site: read Site,
  row: Size,
  lowest_front_eye: Int,   // to see over the railings on the ground, if this is row 1
  railing_height: Length,  // of the tallest railing on this row, or 0 for its bare floor edge
}

pub fn RowCheck.new(site: Site, row: Int) -> RowCheck {
  require 0 <= row < site.rows.size

  var railing_height: Length = 0
  for railing in site.railings {
    if railing.row == row { railing_height = max(railing_height, railing.height) }
  }

  RowCheck { site, row, lowest_front_eye: lowest_eye(site, []), railing_height }
}

// Whether the row is clear, one step up from a clear row whose floor is at `below`.
pub fn RowCheck.is_clear(self, below: Length, step: Length) -> Bool {
  here = @site.rows[@row]
  floor = below + step
  eye = Point { distance: here.eye, height: floor + @site.eye_height }
  is_over_front = if @row == 0 {
    step + @site.eye_height >= @lowest_front_eye
  } else {
    heads = below + @site.eye_height + @site.clearance
    eye.height * @site.rows[@row - 1].eye >= heads * eye.distance
  }

  is_over_front
    and eye.height * here.front >= (floor + @railing_height) * eye.distance
    and is_under_roof(@site.roof, eye, touchline)
    and is_under_roof(@site.roof, eye, @site.high_ball)
}

fn is_under_roof(roof: Point?, eye: Point, target: Point) -> Bool {
  edge = roof else return true
  if edge.distance > eye.distance { return true }
  eye.height <= edge.height
    and (eye.height - target.height) * (edge.distance - target.distance)
      <= (edge.height - target.height) * (eye.distance - target.distance)
}
