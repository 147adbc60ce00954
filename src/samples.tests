// Profiles that several modules' tests share.
import random
import ./geometry { Length, PositiveLength }
import ./profile { HighBall, OwnSteps, Profile, Railing, RoofEdge }

pub const club_json: Str = embed "../examples/club.json"

// The example in README.md: eight rows, a hoarding, a gangway rail on row 5, and a roof.
pub fn club() -> Profile { profile.parse(club_json) }

// The example's text with one part rewritten, for what a Profile can't hold.
pub fn club_json_with(before: Str, after: Str) -> Text {
  if club_json.count(before) != 1 { panic("the example has to have {before} just once") }
  club_json.replace(before, after)
}

// Three open rows, with eyes 5, 6 and 7 m from the touchline, for sums that can be done by hand.
pub fn terrace() -> Profile {
  Profile {
    front: 4000,
    row_depths: [1000, 1000, 1000],
    eye_height: 1200,
    clearance: 100,
    steps: [300, 360, 377, 400],
    roof: none,
    high_ball: HighBall { into_pitch: 15_000, height: 11_200 },
  }
}

pub fn terrace_with_roof(distance: Length, height: Length) -> Profile {
  Profile { ..terrace(), roof: RoofEdge { distance, height } }
}

// Two rows, with eyes 5 and 6 m from the touchline and 1,200 and 1,600 mm up, and a lower ball.
pub fn two_rows_under_roof(distance: Length, height: Length) -> Profile {
  Profile {
    ..terrace(),
    row_depths: [1000, 1000],
    clearance: 90,
    steps: [400],
    roof: RoofEdge { distance, height },
    high_ball: HighBall { into_pitch: 6000, height: 1000 },
  }
}

pub fn fence(distance: PositiveLength, height: Length) -> Railing {
  Railing { name: "fence", height, distance, row: none }
}

pub fn rail(row: Int, height: Length) -> Railing {
  Railing { name: "rail", height, distance: none, row }
}

// A drawn length is a number of units, plus less than `spread` mm. Where the spread is small, lines
// often touch an obstacle or only just miss it. Fifty of the largest unit make 1,000 km.
pub table Scale  | unit: Int  | spread: Int {
  tiny           | 1          | 1
  lifelike       | 250        | 250
  vast           | 20_000_000 | 20_000_000
  vast_near_ties | 20_000_000 | 2
}

fn Scale.draw(self, edit rng: random.Rng, least: Int, below: Int) -> Length {
  (least + rng.below(below - least)) * @unit + rng.below(@spread)
}

// A roof that begins between the back row's eyes and the back edge is refused, so this moves it to
// the back edge.
fn with_allowed_roof(given: Profile) -> Profile {
  back = given.front + given.row_depths.sum()
  if given.roof is some(edge) and back - given.eye_from_back < edge.distance < back {
    return Profile { ..given, roof: RoofEdge { ..edge, distance: back } }
  }

  given
}

// One to six rows, up to four railings of either kind, and sometimes no roof. It keeps every rule.
pub fn varied_profile(edit rng: random.Rng, scale: Scale) -> Profile {
  rows = 1 + rng.below(6)
  front = scale.draw(edit rng, 10, 20)
  railings = List.filled_by(rng.below(5), at => {
    railing = match rng.below(5) {
      0 => fence(front, scale.draw(edit rng, 0, 6))
      1 | 2 => fence(scale.draw(edit rng, 4, 10), scale.draw(edit rng, 0, 4))
      else => rail(1 + rng.below(rows), scale.draw(edit rng, 0, 5))
    }

    Railing { ..railing, name: "{railing.name} {at + 1}" }
  })

  roof = RoofEdge { distance: scale.draw(edit rng, 0, 45), height: scale.draw(edit rng, 3, 50) }
  with_allowed_roof(Profile {
    front,
    row_depths: List.filled_by(rows, _ => scale.draw(edit rng, 2, 5)),
    eye_height: scale.draw(edit rng, 4, 8),
    eye_from_back: scale.draw(edit rng, 0, 2),
    clearance: scale.draw(edit rng, 0, 2),
    front_steps: List.filled_by(1 + rng.below(2), _ => scale.draw(edit rng, 0, 5)),
    steps: List.filled_by(1 + rng.below(3), _ => scale.draw(edit rng, 0, 8)),
    railings,
    roof: if rng.below(3) > 0 { roof } else { none },
    high_ball: HighBall {
      into_pitch: scale.draw(edit rng, 0, 50),
      height: scale.draw(edit rng, 0, 50),
    },
  })
}

// The same, but with deep rows close to the touchline, where the stand often gets in its own way.
pub fn steep_profile(edit rng: random.Rng, scale: Scale) -> Profile {
  given = varied_profile(edit rng, scale)
  with_allowed_roof(Profile {
    ..given,
    front: scale.draw(edit rng, 2, 8),
    row_depths: given.row_depths.map(_ => scale.draw(edit rng, 2, 7)),
    front_steps: given.front_steps.map(_ => scale.draw(edit rng, 0, 8)),
    railings: given.railings.filter(railing => railing.row is not none),
  })
}

// The same, but with a low ball and a roof at about the height of the eyes, so that lines often
// slope down through the roof. Its edge is sometimes straight above a row's eyes.
pub fn low_roof_profile(edit rng: random.Rng, scale: Scale) -> Profile {
  given = varied_profile(edit rng, scale)
  rows_ahead = rng.below(given.row_depths.size)
  eye = given.front + given.row_depths[..rows_ahead + 1].sum() - given.eye_from_back
  with_allowed_roof(Profile {
    ..given,
    roof: RoofEdge {
      distance: if rng.below(4) == 0 { eye } else { scale.draw(edit rng, 0, 20) },
      height: scale.draw(edit rng, 4, 20),
    },
    high_ball: HighBall { ..given.high_ball, height: scale.draw(edit rng, 0, 8) },
  })
}

// The same profile, but about a quarter of the rows behind the first have steps of their own.
fn with_gangways(edit rng: random.Rng, scale: Scale, given: Profile) -> Profile {
  var own_steps = List<OwnSteps>()
  for row in 2..=given.row_depths.size {
    if rng.below(4) > 0 { continue }
    steps = List.filled_by(1 + rng.below(3), _ => scale.draw(edit rng, 0, 8))
    own_steps.push(OwnSteps { row, steps })
  }

  rng.shuffle(edit own_steps)
  Profile { ..given, own_steps }
}

pub fn gangway_profile(edit rng: random.Rng, scale: Scale) -> Profile {
  given = varied_profile(edit rng, scale)
  with_gangways(edit rng, scale, given)
}

// A profile of any of these kinds.
pub fn any_profile(edit rng: random.Rng, scale: Scale) -> Profile {
  given = match rng.below(4) {
    0 => steep_profile(edit rng, scale)
    1 => low_roof_profile(edit rng, scale)
    else => varied_profile(edit rng, scale)
  }

  with_gangways(edit rng, scale, given)
}

// Draws `count` profiles of one kind at each scale.
pub fn drawn_profiles(
  seed: u64,
  count: Int,
  kind: fn(edit random.Rng, Scale) -> Profile,
) -> List<Profile> {
  var rng = random.new(seed), profiles = List<Profile>()
  for scale in Scale.all {
    for _ in 0..count { profiles.push(kind(edit rng, scale)) }
  }

  profiles
}

// Four to seven rows, with steps close to what they need, so that each extra run is likely to save
// some height, and stands often tie. The steps may be repeated, and some rows have their own.
pub fn close_steps_profile(edit rng: random.Rng) -> Profile {
  rows = 4 + rng.below(4)
  var own_steps = List<OwnSteps>()
  for row in 2..=rows {
    if rng.below(6) > 0 { continue }
    own_steps.push(OwnSteps { row, steps: List.filled_by(2, _ => 4 + rng.below(8)) })
  }

  roof = RoofEdge { distance: rng.below(60), height: 35 + rng.below(30) }
  Profile {
    front: 35 + rng.below(15),
    row_depths: List.filled_by(rows, _ => 5 + rng.below(8)),
    eye_height: 12,
    clearance: 1,
    front_steps: List.filled_by(2, _ => rng.below(4)),
    steps: List.filled_by(3 + rng.below(3), _ => 2 + rng.below(7)),
    own_steps,
    railings: [fence(30, rng.below(10)), rail(1 + rng.below(rows), rng.below(10))],
    roof: if rng.below(3) == 0 { roof } else { none },
    high_ball: HighBall { into_pitch: 100, height: rng.below(80) },
  }
}

// Draws `count` pairs at each scale: one of any kind and one with close steps. Each has a limit of
// one to four runs.
pub fn profiles_with_max_runs(seed: u64, count: Int) -> List<Profile> {
  var rng = random.new(seed), profiles = List<Profile>()
  for scale in Scale.all {
    for _ in 0..count {
      for given in [any_profile(edit rng, scale), close_steps_profile(edit rng)] {
        profiles.push(Profile { ..given, max_runs: 1 + rng.below(4) })
      }
    }
  }

  profiles
}
