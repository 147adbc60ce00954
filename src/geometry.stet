// Sight lines in a side view, in whole millimetres. Distances run from the touchline toward the
// stand, so they're negative over the pitch, and heights run up from the pitch.

// 1,000 km. This is only here so that a distance times a height always fits in an Int.
pub const max_length = 1_000_000_000

pub type Length = Int where 0 <= it <= max_length
pub type PositiveLength = Int where 1 <= it <= max_length
pub type Distance = Int where -max_length <= it <= max_length

// The highest point is a floor plus an eye height plus a clearance.
pub type Height = Int where 0 <= it <= 3 * max_length

pub data Point { distance: Distance, height: Height }

pub const touchline = Point { distance: 0, height: 0 }

pub data SightLine { eye: Point, target: Point } where target.distance < eye.distance

// How far the line is above a point, times the line's horizontal length. That leaves nothing to
// divide, so the sign is exact.
pub spec fn SightLine.above(self, distance: Int, height: Int) -> Int {
  (@eye.height - @target.height) * (distance - @target.distance)
    - (height - @target.height) * (@eye.distance - @target.distance)
}

// How far the line passes over `top`, rounded down. It's negative if the line passes below.
pub fn SightLine.room_over(self, top: Point) -> Int {
  claim (result >= 0) == (@above(top.distance, top.height) >= 0)
  claim @above(top.distance, top.height + result) >= 0
  claim @above(top.distance, top.height + result + 1) < 0

  @target.height + @scaled_rise(top.distance).floor_div(@run()) - top.height
}

// How far the line passes under `edge`, rounded down. It's negative if the line passes above.
pub fn SightLine.room_under(self, edge: Point) -> Int {
  claim (result >= 0) == (@above(edge.distance, edge.height) <= 0)
  claim @above(edge.distance, edge.height - result) <= 0
  claim @above(edge.distance, edge.height - result - 1) > 0

  edge.height - @target.height - @scaled_rise(edge.distance).ceil_div(@run())
}

fn SightLine.run(self) -> Int { @eye.distance - @target.distance }

// How far the line has risen from its target at this distance, times its run.
fn SightLine.scaled_rise(self, distance: Distance) -> Int {
  (@eye.height - @target.height) * (distance - @target.distance)
}

// The lowest whole height from which an eye at this distance sees the touchline over `top`.
pub fn lowest_eye_over(top: Point, eye_distance: Length) -> Int {
  require top.distance > 0
  claim result * top.distance >= top.height * eye_distance
  claim (result - 1) * top.distance < top.height * eye_distance

  (top.height * eye_distance).ceil_div(top.distance)
}
