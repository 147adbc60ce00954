// Profiles that several modules' tests share.
import ./geometry { Length, PositiveLength }
import ./profile { HighBall, Profile, Railing }

// Three open rows, with eyes 5, 6 and 7 m from the touchline, for sums that can be done by hand.
pub fn terrace() -> Profile {
  Profile {
    front: 4000,
    row_depths: [1000, 1000, 1000],
    eye_height: 1200,
    clearance: 100,
    steps: [300, 360, 377, 400],
    roof: none,
    high_ball: HighBall { into_pitch: 15_000, height: 11_200 },
  }
}

pub fn fence(distance: PositiveLength, height: Length) -> Railing {
  Railing { name: "fence", height, distance, row: none }
}

pub fn rail(row: Int, height: Length) -> Railing {
  Railing { name: "rail", height, distance: none, row }
}
