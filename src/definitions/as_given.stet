// What it means for a profile to be read as it's written, and laid out as it says. Only claims use
// these definitions, and they call none of the code that they judge.
import json
import ../profile { OwnSteps, Profile, Steps }
import ../site { Railing, Row }

pub spec fn stands_for(source: [u8], given: Profile) -> Bool {
  text = json.unmarked(source)  // A byte-order mark is skipped.
  is_utf8(text) and json.means_strictly(text, given)
}

pub spec fn has_given_rows(rows: [Row], given: Profile) -> Bool {
  rows.size <= given.row_depths.size and every at, row in rows {
    row.front == (if at == 0 { given.front } else { rows[at - 1].back })
      and row.back - row.front == given.row_depths[at]
      and row.back - row.eye == given.eye_from_back
  }
}

pub spec fn is_as_given(railing: Railing, given: profile.Railing) -> Bool {
  railing.name == given.name and railing.height == given.height and match railing.row {
    some(row) => given.row is some(number) and number == row + 1
    none => given.distance == railing.distance
  }
}

// Each row that's named has its list, and no other row has one.
pub spec fn has_given_steps(own_steps: [Steps?], given: [OwnSteps]) -> Bool {
  (every own in given {
    1 <= own.row <= own_steps.size and own_steps[own.row - 1] == own.steps
  })
    and every row, steps in own_steps {
      if steps is not none {
        any own in given { own.row == row + 1 }
      }
    }
}
