// What it means for a roof to be high enough, for one stand or when the club runs again with it.
// Only claims use these definitions, and they call none of the code that they judge.
import ../geometry { touchline }
import ../site { Site }
import ../stand { Stand }
import ./fit { longest }
import ./visibility { is_all_clear, stays_under_roof }

// If the roof were at this height, neither line of any row would be above it at any point.
pub spec fn fits_under(stand: Stand, height: Int) -> Bool {
  if stand.site.roof is some(edge) {
    every row in 0..stand.floors.size {
      stays_under_roof(stand.site, stand.floors, row, touchline, edge.height - height)
        and stays_under_roof(
          stand.site,
          stand.floors,
          row,
          stand.site.high_ball,
          edge.height - height,
        )
    }
  }
}

pub spec fn is_lowest_roof(stand: Stand, height: Int) -> Bool {
  fits_under(stand, height) and not fits_under(stand, height - 1)
}

pub spec fn has_row_under_roof(site: Site) -> Bool {
  site.roof is some(edge) and any row in site.rows { edge.distance <= row.eye }
}

pub spec fn differs_only_in_roof_height(site: Site, other: Site) -> Bool {
  other.rows == site.rows
    and other.eye_height == site.eye_height
    and other.clearance == site.clearance
    and other.front_steps == site.front_steps
    and other.steps == site.steps
    and other.own_steps == site.own_steps
    and other.railings == site.railings
    and other.high_ball == site.high_ball
    and other.roof?.distance == site.roof?.distance
}

// `other` is what the club gets by running again with only the roof's height changed.
pub spec fn is_rerun(stand: Stand, other: Stand) -> Bool {
  other.max_runs == stand.max_runs and differs_only_in_roof_height(stand.site, other.site)
}

// A profile may have this height. Running again gives a clear stand with it or any that's higher,
// and a blocked one with any that's lower.
pub spec fn is_lowest_clear_roof(stand: Stand, height: Int) -> Bool {
  height <= longest and every other: Stand {
    if is_rerun(stand, other) and other.site.roof is some(edge) {
      is_all_clear(other.site, other.floors) == (edge.height >= height)
    }
  }
}

pub spec fn no_roof_height_clears(stand: Stand) -> Bool {
  every other: Stand {
    if is_rerun(stand, other) { not is_all_clear(other.site, other.floors) }
  }
}
