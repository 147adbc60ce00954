import random
import ./geometry { Length, PositiveLength, max_length }
import ./model { model_is_clear }
import ./profile { HighBall, Profile, RoofEdge }
import ./samples { Scale, any_profile, terrace }
import ./site { Site }

// The back row's eyes are 7 m from the touchline and 1,937 mm up, and the ball is 15 m beyond it.
fn terrace_roof(distance: Length, ball_height: Length) -> Int? {
  given = Profile {
    ..terrace(),
    roof: RoofEdge { distance, height: 5000 },
    high_ball: HighBall { into_pitch: 15_000, height: ball_height },
  }

  lowest_roof(Stand.lowest(Site(given)))
}

test "the height is rounded up, unless it's whole" {
  expect terrace_roof(5000, 12_937) == 2937
  expect terrace_roof(5000, 12_938) == 2938  // The line is at 2937 1/11.
}

test "a roof counts from straight above the back row's eyes" {
  expect terrace_roof(7000, 12_937) == 1937
  expect terrace_roof(7001, 12_937) is none
  expect lowest_roof(Stand.lowest(Site(terrace()))) is none
}

test "the roof is never below the back row's eyes, however low the ball is" {
  expect terrace_roof(5000, 1938) == 1938
  expect terrace_roof(5000, each(1937, 1936, 0)) == 1937
}

test "the height may be more than the longest length that a profile can have" {
  given = Profile { ..terrace(), eye_height: max_length, roof: RoofEdge { distance: 0, height: 0 } }
  expect lowest_roof(Stand.lowest(Site(given))) == max_length + 800
}

// The back row's floor is 800 mm up, and the ball is lower than its eyes.
fn clear_roof_over_eyes(eye_height: PositiveLength) -> Int? {
  given = Profile {
    ..terrace(),
    front: 800_000_000,
    row_depths: [1, 1, 1],
    eye_height,
    steps: [400],
    roof: RoofEdge { distance: 0, height: 0 },
  }

  lowest_clear_roof(Stand.lowest(Site(given)))?.height
}

test "a height for a clear stand is never more than a profile can have" {
  expect clear_roof_over_eyes(max_length - 800) == max_length
  expect clear_roof_over_eyes(max_length - 799) is none
}

fn clear_rows(given: Profile, floors: [Length], roof: RoofEdge?) -> List<Bool> {
  List.filled_by(floors.size, row => model_is_clear(Profile { ..given, roof }, floors, row))
}

test "a roof at that height blocks nobody, and a lower one blocks the back row" (seed: u64) {
  var rng = random.new(seed)
  for scale in Scale.all {
    given = any_profile(edit rng, scale)
    stand = Stand.lowest(Site(given), if rng.below(2) == 0 { 1 + rng.below(3) } else { none })
    edge = given.roof else continue
    needed = lowest_roof(stand) else continue
    height = Length.of(needed) else continue  // The model only takes what a profile can hold.
    expect clear_rows(given, stand.floors, RoofEdge { ..edge, height })
      == clear_rows(given, stand.floors, none)
    expect clear_rows(given, stand.floors, RoofEdge { ..edge, height: height - 1 }).last() == false
  }
}
