// Which profiles have measurements that fit together, as NOTES.md puts it. Only claims use these
// definitions, and they call none of the code that they judge.
import ../profile { Profile, Railing }

// 1,000 km. It's written out here so that a change to the code's own limit breaks a proof.
pub const longest = 1_000_000_000

pub spec fn rows_fit(given: Profile) -> Bool {
  (every depth in given.row_depths { depth > given.eye_from_back })
    and given.front + given.row_depths.sum() <= longest
}

spec fn steps_fit(given: Profile) -> Bool {
  (every step in given.front_steps { step * given.row_depths.size <= longest })
    and every step in given.steps { step * given.row_depths.size <= longest }
}

pub spec fn own_steps_fit(given: Profile) -> Bool {
  every at, own in given.own_steps {
    2 <= own.row <= given.row_depths.size
      and (every earlier in 0..at { given.own_steps[earlier].row != own.row })
      and every step in own.steps { step * given.row_depths.size <= longest }
  }
}

pub spec fn railing_fits(railing: Railing, front: Int, row_count: Int) -> Bool {
  match (railing.distance, railing.row) {
    (some(distance), none) => 0 < distance <= front
    (none, some(number)) => 1 <= number <= row_count
    else => false
  }
}

spec fn roof_fits(given: Profile) -> Bool {
  back = given.front + given.row_depths.sum()
  if given.roof is some(edge) {
    edge.distance <= back - given.eye_from_back or edge.distance >= back
  }
}

pub spec fn fits_together(given: Profile) -> Bool {
  rows_fit(given)
    and roof_fits(given)
    and steps_fit(given)
    and own_steps_fit(given)
    and every railing in given.railings {
      railing_fits(railing, given.front, given.row_depths.size)
    }
}
