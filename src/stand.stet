// A finished stand: its heights, and what each of its rows can see.
import ./definitions/room { Line }
import ./definitions/steps { takes_lowest_step, takes_tallest_step_if_short, uses_available_steps }
import ./definitions/visibility { clears, has_clear_view, is_all_clear, sees }
import ./design { lowest_floors }
import ./design_within_runs { floors_within }
import ./fronts { is_best_within }
import ./geometry { Length, Point, touchline }
import ./profile { RunLimit }
import ./site { Site }
import ./view { Gap, View, view_from }

pub type Stand {
  pub readonly site: Site,
  pub readonly max_runs: RunLimit?,
  pub readonly floors: List<Length>,
  pub readonly views: List<View>,
}
  claim @floors.size == @site.rows.size and @views.size == @site.rows.size
  claim uses_available_steps(@site, @floors)
  claim if @max_runs is none {
    every row in 0..@floors.size {
      takes_lowest_step(@site, @floors, row) and takes_tallest_step_if_short(@site, @floors, row)
    }
  }
  claim if @max_runs is some(limit) { is_best_within(@site, limit, @floors) }
  claim every row, seen in @views { seen.is_clear() == has_clear_view(@site, @floors, row) }
  claim every row, seen in @views {
    seen.high_ball.is_clear() == sees(@site, @floors, row, @site.high_ball)
  }
  claim every row, seen in @views {
    Line { site: @site, floors: @floors, row, target: touchline }.is_described_by(seen.touchline)
      and Line { site: @site, floors: @floors, row, target: @site.high_ball }.is_described_by(
        seen.high_ball
      )
  }

pub spec fn Stand.line(self, row: Int, target: Point) -> Line {
  require 0 <= row < @floors.size, target.distance <= 0

  Line { site: @site, floors: @floors, row, target }
}

pub fn Stand.lowest(site: Site, max_runs: RunLimit? = none) -> Stand {
  claim result.site == site and result.max_runs == max_runs
  claim if max_runs is none { result.floors == lowest_floors(site) }
  claim never panics

  floors = if max_runs is some(limit) { floors_within(site, limit) } else { lowest_floors(site) }
  views = List.filled_by(floors.size, row => view_from(site, floors, row))
  Stand { site, max_runs, floors, views }
}

pub fn Stand.is_clear(self) -> Bool {
  claim result == is_all_clear(@site, @floors)

  @views.all(seen => seen.is_clear())
}

pub fn Stand.first_blocked_row(self) -> Size? {
  claim (result is none) == @is_clear()
  claim if result is some(row) { not has_clear_view(@site, @floors, row) }
  claim if result is some(row) { clears(@site, @floors, row) }

  @views.find_where(seen => not seen.is_clear())
}

pub fn Stand.blocked_count(self) -> Size {
  claim result == range_list(0, @floors.size).count(row => not has_clear_view(@site, @floors, row))

  @views.count(seen => not seen.is_clear())
}

pub fn Stand.step_to(self, row: Int) -> Int {
  if row == 0 { @floors[0] } else { @floors[row] - @floors[row - 1] }
}

pub fn Stand.touchline_gap(self, row: Int) -> Gap? {
  require 0 <= row < @views.size
  claim @line(row, touchline).is_tightest(result)

  proof view.finds_tightest(@line(row, touchline), @views[row].touchline)
  @views[row].touchline.tightest()
}

// A clear line to the high ball often passes closest to the heads in front, but it's the roof that
// would hide a higher ball.
pub fn Stand.high_ball_gap(self, row: Int) -> Gap? {
  require 0 <= row < @views.size
  claim @line(row, @site.high_ball).is_high_ball_gap(result)

  sight = @views[row].high_ball
  proof view.finds_tightest(@line(row, @site.high_ball), sight)
  if sight.is_clear() { sight.tightest_at_roof() } else { sight.tightest() }
}
