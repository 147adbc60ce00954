// Chooses a stand's heights, one row at a time from the front. Raising a row never helps it to see
// under the roof or over its own floor or railing, and only makes things harder for those behind.
// So each row takes the lowest step that lets it see the touchline over what's in front.
import ./definitions/steps {
  available_steps, floor_before, is_high_enough, takes_lowest_step, takes_tallest_step_if_short,
  uses_available_steps,
}
import ./geometry { Length, lowest_eye_over }
import ./site { Site }

// Returns the height of each row's floor above the pitch.
pub fn lowest_floors(site: Site) -> List<Length> {
  claim result.size == site.rows.size and uses_available_steps(site, result)
  claim every row in 0..result.size { takes_lowest_step(site, result, row) }
  claim every row in 0..result.size { takes_tallest_step_if_short(site, result, row) }

  var floors = List<Length>()
  for row in 0..site.rows.size {
    invariant floors.size == row
      and floor_before(floors, row) * site.rows.size <= row * geometry.max_length

    // Each row that's built keeps its step, whatever is added behind it.
    invariant every done in 0..row {
      takes_lowest_step(site, floors, done) and takes_tallest_step_if_short(site, floors, done)
    }

    spec ahead = floors
    floors.push(next_floor(site, floors))

    // Adding a row changes nothing in front of it. Saying so makes the proof far quicker.
    prove floors[..row] == ahead and every done in 0..row { floors[..done] == ahead[..done] }
  }

  floors
}

// The height of the floor of the row behind `floors`.
pub fn next_floor(site: Site, floors: [Length]) -> Int {
  require floors.size < site.rows.size

  spec below = floor_before(floors, floors.size)
  spec steps = available_steps(site, floors.size)
  claim steps.any(step => result == below + step)
  claim every step in steps {
    if is_high_enough(site, floors, below + step + site.eye_height) {
      result <= below + step and is_high_enough(site, floors, result + site.eye_height)
    } else {
      below + step <= result
    }
  }

  previous = floors.last() else 0
  rise = lowest_eye(site, floors) - site.eye_height - previous
  previous + choose_step(site.steps_to(floors.size), rise)
}

// The lowest eye from which the row behind `floors` sees the touchline over everything in front.
pub fn lowest_eye(site: Site, floors: [Length]) -> Int {
  require floors.size < site.rows.size
  claim every eye: Int {
    if eye >= 0 { (eye >= result) == is_high_enough(site, floors, eye) }
  }

  row = floors.size
  distance = site.rows[row].eye
  var lowest = 0
  for ahead in 0..row {
    lowest = max(lowest, lowest_eye_over(site.over_heads(floors, ahead), distance))
    lowest = max(lowest, lowest_eye_over(site.floor_edge(floors, ahead), distance))
  }

  for railing in site.railings {
    if railing.is_in_front_of(row) {
      lowest = max(lowest, lowest_eye_over(railing.top(floors), distance))
    }
  }

  lowest
}

// The lowest step that's at least `rise`. If none is, the tallest comes nearest, and the row is
// reported as blocked when its view is checked.
fn choose_step(steps: [Length], rise: Int) -> Length {
  require steps.size > 0
  claim steps.has(result)
  claim every step in steps {
    if step >= rise { rise <= result <= step } else { step <= result }
  }

  steps.filter(step => step >= rise).min() else steps.max() else panic("there's at least one step")
}
