// Compares the program with a search through every possible stand. The search works straight from
// the profile, and shares neither code nor definitions with the program or its proofs.
import random
import ./profile { HighBall, Profile, RoofEdge }
import ./samples { fence, rail }
import ./view { view_from }

// Compares two slopes as they're seen from the eye. It's positive if `thing` appears above
// `target`.
fn appears_above(eye: (Int, Int), thing: (Int, Int), target: (Int, Int)) -> Int {
  (thing.1 - eye.1) * (eye.0 - target.0) - (target.1 - eye.1) * (eye.0 - thing.0)
}

fn model_eye(given: Profile, floors: [Length], row: Int) -> (Int, Int) {
  (
    given.front + given.row_depths[..row + 1].sum() - given.eye_from_back,
    floors[row] + given.eye_height,
  )
}

fn model_is_clear(given: Profile, floors: [Length], row: Int) -> Bool {
  eye = model_eye(given, floors, row)
  var tops = List<(Int, Int)>()
  for ahead in 0..row {
    (distance, height) = model_eye(given, floors, ahead)
    tops.push((distance, height + given.clearance))
  }

  for railing in given.railings {
    if railing.distance is some(distance) { tops.push((distance, railing.height)) }
    if railing.row is some(number) and number <= row + 1 {
      tops.push(
        (given.front + given.row_depths[..number - 1].sum(), floors[number - 1] + railing.height)
      )
    }
  }

  targets: List<(Int, Int)> = [(0, 0), (-given.high_ball.into_pitch, given.high_ball.height)]
  for target in targets {
    if tops.any(top => appears_above(eye, top, target) > 0) { return false }
    if given.roof is some(edge) and edge.distance <= eye.0 {
      if appears_above(eye, (edge.distance, edge.height), target) < 0 { return false }
    }
  }

  true
}

fn every_stand(given: Profile) -> List<List<Length>> {
  var stands = List<List<Length>>()
  for step in given.front_steps { stands.push([step]) }
  for row in 1..given.row_depths.size {
    var longer = List<List<Length>>()
    for floors in stands {
      for step in given.steps { longer.push(floors + [floors[row - 1] + step]) }
    }

    stands = longer
  }

  stands
}

// The lengths are tiny, so that lines often touch an obstacle or miss it by a fraction.
fn tiny_profile(edit rng: random.Rng) -> Profile {
  Profile {
    front: 10 + rng.below(10),
    row_depths: List.filled_by(4, _ => 2 + rng.below(3)),
    eye_height: 4 + rng.below(4),
    eye_from_back: rng.below(2),
    clearance: rng.below(2),
    front_steps: List.filled_by(2, _ => rng.below(5)),
    steps: List.filled_by(3, _ => rng.below(7)),
    railings: [fence(5 + rng.below(6), rng.below(5)), rail(1 + rng.below(4), rng.below(6))],
    roof: RoofEdge { distance: rng.below(35), height: 12 + rng.below(25) },
    high_ball: HighBall { into_pitch: rng.below(40), height: rng.below(50) },
  }
}

test "the stand and its verdicts agree with a search through every stand" (seed: u64) {
  var rng = random.new(seed), solvable = 0
  for _ in 0..60 {
    given = tiny_profile(edit rng)
    site = Site(given)
    ours = lowest_floors(site)
    stands = every_stand(given)
    expect stands.has(ours)
    if [0, 1, 2, 3].all(row => model_is_clear(given, ours, row)) { solvable += 1 }

    for other in stands {
      verdicts = List.filled_by(4, row => model_is_clear(given, other, row))
      for row in 0..4 {
        expect view_from(site, other, row).is_clear() == verdicts[row]
      }

      if verdicts.has(false) { continue }

      for row in 0..4 {
        expect model_is_clear(given, ours, row) and ours[row] <= other[row]
      }
    }
  }

  expect 0 < solvable < 60  // Both outcomes were tried.
}
