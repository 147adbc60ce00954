// The side profile as the club writes it, in JSON. Each value's range is checked here, and
// site.stet checks that they fit together.
import json { Json }
import unicode
import ./definitions/as_given { stands_for }
import ./geometry { Length, PositiveLength }

pub type Depths = List<PositiveLength> where it.size > 0, "needs at least one row"
pub type Steps = List<Length> where it.size > 0, "needs at least one height"
pub type RunLimit = Int where 1 <= it <= 20

pub type Name = Text where is_name(it), "must be one line of printable text"

fn is_name(text: Str) -> Bool {
  is_blank = text.chars.all(c => c.is_space() or unicode.is_default_ignorable(c))
  not is_blank and not text.chars.any(c => c.is_unsafe_to_print())
}

pub data Profile {
  front: PositiveLength,  // from the touchline to the first row's front edge
  row_depths: Depths,
  eye_height: PositiveLength,  // above the row's floor
  eye_from_back: Length = 0,   // from the row's back edge, toward the pitch
  clearance: Length,
  front_steps: Steps = [0],  // from the pitch up to the first row
  steps: Steps,              // from each row up to the next
  own_steps: List<OwnSteps> = [],
  max_runs: RunLimit? = none,
  railings: List<Railing> = [],
  roof: RoofEdge?,
  high_ball: HighBall,
}

// The step up to `row`, counted from 1, comes from these in place of the profile's `steps`.
pub data OwnSteps { row: Int, steps: Steps }

// A railing stands either on the ground at `distance`, or on the front edge of `row`, counted
// from 1.
pub data Railing { name: Name, height: Length, distance: PositiveLength?, row: Int? }

pub data RoofEdge { distance: Length, height: Length }

// Unlike the others, this distance runs from the touchline out over the pitch.
pub data HighBall { into_pitch: Length, height: Length }

pub Profile is Json

// An unknown name is refused, or a misspelled "roof" would leave every row looking clear.
pub fn parse(source: [u8]) -> Profile {
  // Any JSON that stands for a profile is read as that profile, and nothing else is accepted.
  claim every given: Profile {
    if stands_for(source, given) { succeeds and result == given }
  }

  claim if succeeds { stands_for(source, result) }

  json.decode_strict<Profile>(source)
}
