import random
import ./model { every_stand, model_is_clear }
import ./profile { HighBall, OwnSteps, Profile, RoofEdge }
import ./samples {
  drawn_profiles, fence, gangway_profile, low_roof_profile, rail, steep_profile, terrace,
  varied_profile,
}
import ./view { view_from }

fn floors_for(given: Profile) -> List<Length> { lowest_floors(Site(given)) }

// Row 2 needs a step of exactly 360, and then row 3 needs 376 2/3.
test "each row takes the lowest step that's enough, and never rounds down" {
  expect floors_for(terrace()) == [0, 360, 737]
  expect floors_for(Profile { ..terrace(), steps: [359, 360, 376, 400] }) == [0, 360, 760]
}

test "the steps may be in any order, and repeated" {
  expect floors_for(Profile { ..terrace(), steps: [400, 377, 300, 377, 360] }) == [0, 360, 737]
}

test "a row that no step lifts far enough takes the tallest" {
  expect floors_for(Profile { ..terrace(), steps: [100, 300, 200] }) == [0, 300, 600]
}

test "a fence raises the front row" {
  fenced = Profile { ..terrace(), railings: [fence(3000, 901)], front_steps: [0, 301, 302, 450] }
  expect floors_for(fenced)[0] == 302
}

test "a railing raises the row behind it, but not the row that it stands on" {
  railed = Profile { ..terrace(), railings: [rail(2, 1100)], steps: [360, 377, 484, 600] }
  expect floors_for(railed) == [0, 360, 844]
}

// On the lower step, row 2 would see over the heads in row 1, but not over the edge of its floor.
test "a raised floor raises the row behind it" {
  raised = Profile { ..terrace(), front_steps: [6000], steps: [1560, 1800, 2000] }
  expect floors_for(raised)[..2] == [6000, 7800]
}

test "a row with its own steps takes the lowest of those that's enough, or the tallest" {
  gangway = Profile { ..terrace(), own_steps: [OwnSteps { row: 2, steps: [450, 359, 420] }] }
  expect floors_for(gangway) == [0, 420, 820]

  too_low = Profile { ..terrace(), own_steps: [OwnSteps { row: 3, steps: [100, 200] }] }
  expect floors_for(too_low) == [0, 360, 560]
}

// The lengths are tiny, so that lines often touch an obstacle or miss it by a fraction.
fn tiny_profile(edit rng: random.Rng) -> Profile {
  Profile {
    front: 10 + rng.below(10),
    row_depths: List.filled_by(4, _ => 2 + rng.below(3)),
    eye_height: 4 + rng.below(4),
    eye_from_back: rng.below(2),
    clearance: rng.below(2),
    front_steps: List.filled_by(2, _ => rng.below(5)),
    steps: List.filled_by(3, _ => rng.below(7)),
    railings: [fence(5 + rng.below(6), rng.below(5)), rail(1 + rng.below(4), rng.below(6))],
    roof: RoofEdge { distance: rng.below(35), height: 12 + rng.below(25) },
    high_ball: HighBall { into_pitch: rng.below(40), height: rng.below(50) },
  }
}

// Compares the program with a search through every possible stand, and returns whether any is
// clear.
fn compare_with_search(given: Profile) -> Bool {
  site = Site(given)
  rows = given.row_depths.size
  ours = lowest_floors(site)
  stands = every_stand(given)
  expect stands.has(ours)

  for other in stands {
    verdicts = List.filled_by(rows, row => model_is_clear(given, other, row))
    for row in 0..rows {
      expect view_from(site, other, row).is_clear() == verdicts[row]
    }

    for row in 0..(verdicts.find(false) else rows) {
      expect model_is_clear(given, ours, row) and ours[row] <= other[row]
    }
  }

  not List.filled_by(rows, row => model_is_clear(given, ours, row)).has(false)
}

// Returns how many of them have a clear stand.
fn compare_all_with_search(profiles: [Profile]) -> Int {
  profiles.count(given => compare_with_search(given))
}

test "the stand agrees with a full search where lines often just touch" (seed: u64) {
  var rng = random.new(seed)
  profiles = List.filled_by(60, _ => tiny_profile(edit rng))
  expect 0 < compare_all_with_search(profiles) < profiles.size  // Both outcomes were tried.
}

test "the stand agrees with a full search on profiles of varied shapes" (seed: u64) {
  profiles = drawn_profiles(seed, 15, varied_profile)
  expect 0 < compare_all_with_search(profiles) < profiles.size
}

test "the stand agrees with a full search where floors get in the way" (seed: u64) {
  _ = compare_all_with_search(drawn_profiles(seed, 15, steep_profile))
}

test "the stand agrees with a full search where the roof is near the eyes" (seed: u64) {
  _ = compare_all_with_search(drawn_profiles(seed, 15, low_roof_profile))
}

test "the stand agrees with a full search where rows have their own steps" (seed: u64) {
  _ = compare_all_with_search(drawn_profiles(seed, 15, gangway_profile))
}
