// A finished stand: its heights, and what each of its rows can see.
import ./design {
  lowest_floors, takes_lowest_step, takes_tallest_step_if_short, uses_available_steps,
}
import ./geometry { Length }
import ./site { Site }
import ./view { View, view_from }
import ./visibility { has_clear_view }

pub type Stand {
  pub readonly site: Site,
  pub readonly floors: List<Length>,
  pub readonly views: List<View>,
}
  claim @floors.size == @site.rows.size and @views.size == @site.rows.size
  claim uses_available_steps(@site, @floors)
  claim every row in 0..@floors.size { takes_lowest_step(@site, @floors, row) }
  claim every row in 0..@floors.size { takes_tallest_step_if_short(@site, @floors, row) }
  claim every row, seen in @views { seen.is_clear() == has_clear_view(@site, @floors, row) }

pub fn Stand.lowest(site: Site) -> Stand {
  claim result.site == site and result.floors == lowest_floors(site)
  claim never panics

  floors = lowest_floors(site)
  views = List.filled_by(floors.size, row => view_from(site, floors, row))
  Stand { site, floors, views }
}

pub fn Stand.is_clear(self) -> Bool {
  claim result == every row in 0..@floors.size { has_clear_view(@site, @floors, row) }

  @views.all(seen => seen.is_clear())
}

pub fn Stand.first_blocked_row(self) -> Size? {
  claim (result is none) == @is_clear()
  claim if result is some(row) { not has_clear_view(@site, @floors, row) }

  @views.find_where(seen => not seen.is_clear())
}

pub fn Stand.step_to(self, row: Int) -> Int {
  if row == 0 { @floors[0] } else { @floors[row] - @floors[row - 1] }
}
