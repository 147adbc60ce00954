// Compares the program with a search through every possible stand.
import random
import ./model { every_stand, model_is_clear }
import ./profile { HighBall, Profile, RoofEdge }
import ./samples {
  Scale, fence, low_roof_profile, rail, steep_profile, varied_profile, with_gangways,
}
import ./view { view_from }

// The lengths are tiny, so that lines often touch an obstacle or miss it by a fraction.
fn tiny_profile(edit rng: random.Rng) -> Profile {
  Profile {
    front: 10 + rng.below(10),
    row_depths: List.filled_by(4, _ => 2 + rng.below(3)),
    eye_height: 4 + rng.below(4),
    eye_from_back: rng.below(2),
    clearance: rng.below(2),
    front_steps: List.filled_by(2, _ => rng.below(5)),
    steps: List.filled_by(3, _ => rng.below(7)),
    railings: [fence(5 + rng.below(6), rng.below(5)), rail(1 + rng.below(4), rng.below(6))],
    roof: RoofEdge { distance: rng.below(35), height: 12 + rng.below(25) },
    high_ball: HighBall { into_pitch: rng.below(40), height: rng.below(50) },
  }
}

// Returns whether the profile has a clear stand.
fn compare_with_search(given: Profile) -> Bool {
  site = Site(given)
  rows = given.row_depths.size
  ours = lowest_floors(site)
  stands = every_stand(given)
  expect stands.has(ours)

  for other in stands {
    verdicts = List.filled_by(rows, row => model_is_clear(given, other, row))
    for row in 0..rows {
      expect view_from(site, other, row).is_clear() == verdicts[row]
    }

    for row in 0..(verdicts.find(false) else rows) {
      expect model_is_clear(given, ours, row) and ours[row] <= other[row]
    }
  }

  not List.filled_by(rows, row => model_is_clear(given, ours, row)).has(false)
}

test "the stand and its verdicts agree with a search through every stand" (seed: u64) {
  var rng = random.new(seed), solvable = 0
  for _ in 0..60 {
    if compare_with_search(tiny_profile(edit rng)) { solvable += 1 }
  }

  expect 0 < solvable < 60  // Both outcomes were tried.
}

test "they also agree on profiles of other shapes and sizes" (seed: u64) {
  var rng = random.new(seed), solvable = 0
  for scale in Scale.all {
    for _ in 0..15 {
      if compare_with_search(varied_profile(edit rng, scale)) { solvable += 1 }
    }
  }

  expect 0 < solvable < 15 * Scale.all.size
}

test "they also agree where the stand can hide the touchline from its own rows" (seed: u64) {
  var rng = random.new(seed)
  for scale in Scale.all {
    for _ in 0..15 { _ = compare_with_search(steep_profile(edit rng, scale)) }
  }
}

test "they also agree where the roof is at about the height of the eyes" (seed: u64) {
  var rng = random.new(seed)
  for scale in Scale.all {
    for _ in 0..15 { _ = compare_with_search(low_roof_profile(edit rng, scale)) }
  }
}

test "they also agree where some rows have their own steps" (seed: u64) {
  var rng = random.new(seed)
  for scale in Scale.all {
    for _ in 0..15 {
      given = varied_profile(edit rng, scale)
      _ = compare_with_search(with_gangways(edit rng, scale, given))
    }
  }
}
