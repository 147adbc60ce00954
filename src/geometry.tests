fn point(distance: Distance, height: Height) -> Point { Point { distance, height } }

test "a line that touches a point has no room, and isn't blocked" {
  line = SightLine { eye: point(6000, 1500), target: touchline }
  expect line.room_over(point(4000, 1000)) == 0
  expect line.room_under(point(4000, 1000)) == 0
}

test "a fraction of a millimetre counts against the view" {
  line = SightLine { eye: point(3000, 1000), target: touchline }  // It's 333 1/3 high at 1000.
  expect line.room_over(point(1000, 333)) == 0
  expect line.room_over(point(1000, 334)) == -1
  expect line.room_under(point(1000, 334)) == 0
  expect line.room_under(point(1000, 333)) == -1
}

test "a line up to a high ball is rounded the same way" {
  line = SightLine { eye: point(2000, 1000), target: point(-1000, 2000) }  // 1666 2/3 high at 0.
  expect line.room_over(point(0, 1666)) == 0
  expect line.room_over(point(0, 1667)) == -1
  expect line.room_under(point(0, 1667)) == 0
  expect line.room_under(point(0, 1666)) == -1
}

test "the largest lengths are still exact" {
  line = SightLine { eye: point(max_length, 3 * max_length), target: point(-max_length, 0) }
  expect line.room_over(point(max_length - 1, 3 * max_length - 1)) == -1
  expect line.room_under(point(max_length - 1, 3 * max_length - 1)) == 0
}

test lowest_eye_over {
  point(3000, 900), 6000                        => 1800
  point(3000, 900), 6001                        => 1801
  point(3000, 0), 6000                          => 0
  point(max_length - 1, max_length), max_length => 1_000_000_002
}
