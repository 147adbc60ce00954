// A slow, plain model of a clear view. It works straight from the profile, and shares neither code
// nor definitions with the program or its proofs.
import ./geometry { Length }
import ./profile { Profile }

pub data Spot { distance: Int, height: Int }

pub const model_touchline = Spot { distance: 0, height: 0 }

pub fn model_ball(given: Profile) -> Spot {
  Spot { distance: -given.high_ball.into_pitch, height: given.high_ball.height }
}

// The distance of a row's front edge.
pub fn model_front(given: Profile, row: Int) -> Int { given.front + given.row_depths[..row].sum() }

pub fn model_eye(given: Profile, floors: [Length], row: Int) -> Spot {
  Spot {
    distance: model_front(given, row) + given.row_depths[row] - given.eye_from_back,
    height: floors[row] + given.eye_height,
  }
}

// The whole millimetres on each side of an exact height.
pub data Rounded { down: Int, up: Int }

// The line's height at a distance is a weighted mean of its ends.
pub fn height_at(distance: Int, eye: Spot, target: Spot) -> Rounded {
  total = eye.height * (distance - target.distance) + target.height * (eye.distance - distance)
  run = eye.distance - target.distance
  Rounded { down: total / run, up: (total + run - 1) / run }
}

// Compares two slopes as they're seen from the eye. It's positive if `thing` appears above
// `target`.
fn appears_above(eye: Spot, thing: Spot, target: Spot) -> Int {
  (thing.height - eye.height) * (eye.distance - target.distance)
    - (target.height - eye.height) * (eye.distance - thing.distance)
}

pub fn model_is_clear(given: Profile, floors: [Length], row: Int) -> Bool {
  eye = model_eye(given, floors, row)
  var tops = List<Spot>()
  for ahead in 0..row {
    other_eye = model_eye(given, floors, ahead)
    tops.push(Spot { ..other_eye, height: other_eye.height + given.clearance })
  }

  // The stand is solid, so take every corner of its outline that's in front of the eye.
  var distance_so_far: Int = given.front
  for at, depth in given.row_depths {
    for corner in [distance_so_far, distance_so_far + depth] {
      if corner < eye.distance { tops.push(Spot { distance: corner, height: floors[at] }) }
    }

    distance_so_far += depth
  }

  for railing in given.railings {
    if railing.distance is some(distance) { tops.push(Spot { distance, height: railing.height }) }
    if railing.row is some(number) and number <= row + 1 {
      height = floors[number - 1] + railing.height
      tops.push(Spot { distance: model_front(given, number - 1), height })
    }
  }

  for target in [model_touchline, model_ball(given)] {
    if tops.any(top => appears_above(eye, top, target) > 0) { return false }

    // The roof is level, so take both ends of the part that's over the line.
    if given.roof is some(edge) and edge.distance <= eye.distance {
      for distance in [Int(edge.distance), eye.distance] {
        if appears_above(eye, Spot { distance, height: edge.height }, target) < 0 { return false }
      }
    }
  }

  true
}

pub fn model_steps(given: Profile, row: Int) -> List<Length> {
  for own in given.own_steps {
    if own.row == row + 1 { return own.steps }
  }

  if row == 0 { given.front_steps } else { given.steps }
}

pub fn every_stand(given: Profile) -> List<List<Length>> {
  var stands = List<List<Length>>()
  for step in given.front_steps { stands.push([step]) }
  for row in 1..given.row_depths.size {
    var longer = List<List<Length>>()
    for floors in stands {
      for step in model_steps(given, row) { longer.push(floors + [floors[row - 1] + step]) }
    }

    stands = longer
  }

  stands
}
