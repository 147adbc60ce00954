// Which steps a row may take, which of them is the lowest that's enough, and what a stand's runs
// are. Only claims use these definitions, and they call none of the code that they judge.
import ../geometry { Length }
import ../site { Site }
import ./visibility { top_of }

pub spec fn floor_before(floors: [Length], row: Int) -> Int {
  require 0 <= row <= floors.size

  if row == 0 { 0 } else { floors[row - 1] }
}

pub spec fn available_steps(site: Site, row: Int) -> [Length] {
  require 0 <= row < site.rows.size

  if row == 0 { return site.front_steps }
  if site.own_steps[row] is some(own) { own } else { site.steps }
}

pub spec fn uses_available_steps(site: Site, floors: [Length]) -> Bool {
  require floors.size <= site.rows.size

  every row in 0..floors.size {
    available_steps(site, row).any(step => floors[row] == floor_before(floors, row) + step)
  }
}

// An eye at this height in the row behind `floors` sees the touchline over everything in front.
pub spec fn is_high_enough(site: Site, floors: [Length], eye: Int) -> Bool {
  opaque

  require floors.size < site.rows.size

  row = floors.size
  distance = site.rows[row].eye
  (every ahead in 0..row {
    eye * site.rows[ahead].eye >= (floors[ahead] + site.eye_height + site.clearance) * distance
      and eye * site.rows[ahead].front >= floors[ahead] * distance
  })
    and every railing in site.railings {
      if railing.row is none or (railing.row is some(own) and own < row) {
        eye * railing.distance >= top_of(railing, floors) * distance
      }
    }
}

// If any available step would make this row high enough, then it's high enough, and no higher than
// that step would make it.
pub spec fn takes_lowest_step(site: Site, floors: [Length], row: Int) -> Bool {
  require 0 <= row < floors.size <= site.rows.size

  every step in available_steps(site, row) {
    if is_high_enough(site, floors[..row], floor_before(floors, row) + step + site.eye_height) {
      floors[row] <= floor_before(floors, row) + step
        and is_high_enough(site, floors[..row], floors[row] + site.eye_height)
    }
  }
}

// If this row isn't high enough, then no available step would have made it any higher.
pub spec fn takes_tallest_step_if_short(site: Site, floors: [Length], row: Int) -> Bool {
  require 0 <= row < floors.size <= site.rows.size

  if not is_high_enough(site, floors[..row], floors[row] + site.eye_height) {
    every step in available_steps(site, row) { floor_before(floors, row) + step <= floors[row] }
  }
}

pub spec fn is_in_a_run(site: Site, row: Int) -> Bool {
  require 0 <= row < site.rows.size

  row > 0 and site.own_steps[row] is none
}

// The step of each run, from the front.
pub spec fn run_steps(site: Site, floors: [Length]) -> [Int] {
  require floors.size <= site.rows.size

  if floors.size == 0 { return [] }
  row = floors.size - 1
  ahead = run_steps(site, floors[..row])
  step = floors[row] - floor_before(floors, row)
  if is_in_a_run(site, row) and ahead.last() != step { ahead + [step] } else { ahead }
}
