// A slow, plain model of the rules. It works straight from the profile, and shares neither code nor
// definitions with the program or its proofs.
import ./geometry { Length }
import ./profile { Profile }

// Compares two slopes as they're seen from the eye. It's positive if `thing` appears above
// `target`.
fn appears_above(eye: (Int, Int), thing: (Int, Int), target: (Int, Int)) -> Int {
  (thing.1 - eye.1) * (eye.0 - target.0) - (target.1 - eye.1) * (eye.0 - thing.0)
}

// The line's height at a distance is a weighted mean of its ends. This rounds it down and up.
pub fn height_at(distance: Int, eye: (Int, Int), target: (Int, Int)) -> (Int, Int) {
  total = eye.1 * (distance - target.0) + target.1 * (eye.0 - distance)
  run = eye.0 - target.0
  (total / run, (total + run - 1) / run)
}

pub fn model_eye(given: Profile, floors: [Length], row: Int) -> (Int, Int) {
  (
    given.front + given.row_depths[..row + 1].sum() - given.eye_from_back,
    floors[row] + given.eye_height,
  )
}

pub fn model_is_clear(given: Profile, floors: [Length], row: Int) -> Bool {
  eye = model_eye(given, floors, row)
  var tops = List<(Int, Int)>()
  for ahead in 0..row {
    (distance, height) = model_eye(given, floors, ahead)
    tops.push((distance, height + given.clearance))
  }

  // The stand is solid, so take every corner of its outline that's in front of the eye.
  var distance_so_far: Int = given.front
  for at, depth in given.row_depths {
    for corner in [distance_so_far, distance_so_far + depth] {
      if corner < eye.0 { tops.push((corner, floors[at])) }
    }

    distance_so_far += depth
  }

  for railing in given.railings {
    if railing.distance is some(distance) { tops.push((distance, railing.height)) }
    if railing.row is some(number) and number <= row + 1 {
      tops.push(
        (given.front + given.row_depths[..number - 1].sum(), floors[number - 1] + railing.height)
      )
    }
  }

  targets: List<(Int, Int)> = [(0, 0), (-given.high_ball.into_pitch, given.high_ball.height)]
  for target in targets {
    if tops.any(top => appears_above(eye, top, target) > 0) { return false }

    // The roof is level, so take both ends of the part that's over the line.
    if given.roof is some(edge) and edge.distance <= eye.0 {
      ends: List<(Int, Int)> = [(edge.distance, edge.height), (eye.0, edge.height)]
      if ends.any(end => appears_above(eye, end, target) < 0) { return false }
    }
  }

  true
}

pub fn model_steps(given: Profile, row: Int) -> List<Length> {
  for own in given.own_steps {
    if own.row == row + 1 { return own.steps }
  }

  if row == 0 { given.front_steps } else { given.steps }
}

pub fn every_stand(given: Profile) -> List<List<Length>> {
  var stands = List<List<Length>>()
  for step in given.front_steps { stands.push([step]) }
  for row in 1..given.row_depths.size {
    var longer = List<List<Length>>()
    for floors in stands {
      for step in model_steps(given, row) { longer.push(floors + [floors[row - 1] + step]) }
    }

    stands = longer
  }

  stands
}
