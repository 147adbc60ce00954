// The promises in README.md that aren't claims on any one function. Nothing calls these, and none
// is a leftover: each is proved for its own sake. A `proof fn` in any other file is only a step in
// some proof, and may go when that proof no longer needs it.
import ./definitions/choices { is_choice }
import ./definitions/room { Line }
import ./definitions/steps { uses_available_steps }
import ./definitions/visibility { clears, has_clear_view, is_all_clear, top_of }
import ./design { lowest_floors }
import ./design_proof { stays_clear_and_lower }
import ./geometry { Length, Point, touchline }
import ./report { about_each_row, about_whole_stand, describe }
import ./roof { floors_never_fall }
import ./roof_advice { roof_advice }
import ./room_proof { high_ball_has_more_room, roof_is_closest_at_an_end }
import ./site { Site }
import ./stand { Stand }
import ./view { Gap, Obstacle }

// However many of its rows are blocked, a stand keeps to its limit on runs, and to each row's list.
pub proof fn every_stand_is_allowed(stand: Stand) {
  claim is_choice(stand.site, stand.max_runs, stand.floors)
}

// Take any other stand that's built from the available steps, and whose first `count` rows are
// clear. With no limit on runs, those rows are clear in our stand too, and none of them is higher.
pub proof fn no_clear_stand_is_lower(site: Site, other: [Length], count: Int) {
  require other.size == site.rows.size, 0 <= count <= other.size, uses_available_steps(site, other)
  require clears(site, other, count)
  claim clears(site, lowest_floors(site), count)
  claim every row in 0..count { lowest_floors(site)[row] <= other[row] }

  stays_clear_and_lower(site, lowest_floors(site), other, count)
}

// If a stand is called clear, its roof runs into no floor or railing that it's over.
pub proof fn roof_is_above_clear_stand(stand: Stand, edge: Point) {
  require is_all_clear(stand.site, stand.floors), stand.site.roof == edge
  claim every at, row in stand.site.rows {
    if edge.distance < row.back { stand.floors[at] < edge.height }
  }

  claim every railing in stand.site.railings {
    if edge.distance <= railing.distance { top_of(railing, stand.floors) <= edge.height }
  }

  back = stand.floors.size - 1
  prove has_clear_view(stand.site, stand.floors, back)
  prove every row in 0..stand.floors.size { stand.floors[row] <= stand.floors[back] } by {
    floors_never_fall(stand, row, back)
  }
}

// Nobody has less room than they're told: wherever either line passes, the gap is at least one of
// the row's two spares.
pub proof fn no_room_is_overstated(stand: Stand, row: Int, obstacle: Obstacle) {
  require 0 <= row < stand.floors.size
  claim stand.line(row, touchline).allows_for(obstacle, stand.touchline_gap(row))
  claim stand.line(row, stand.site.high_ball).allows_for(obstacle, stand.touchline_gap(row))
    or stand.line(row, stand.site.high_ball).allows_for(obstacle, stand.high_ball_gap(row))

  low = stand.line(row, touchline)
  if low.passes(obstacle) and obstacle is not :roof_edge | :roof_at_eyes {
    high_ball_has_more_room(low, stand.line(row, stand.site.high_ball), obstacle)
  }
}

// Whichever gap the table shows for a line, it doesn't overstate the room under the roof.
pub proof fn no_room_under_roof_is_overstated(line: Line, gap: Gap?) {
  require line.is_tightest(gap) or line.is_high_ball_gap(gap)
  claim line.has_room_under_roof(gap)

  if gap is some(found) { roof_is_closest_at_an_end(line, found.spare) }
}

// Asking for the roof height adds that advice and a blank line, and changes nothing else.
pub proof fn roof_advice_is_all_that_is_added(stand: Stand) {
  claim describe(stand, false) == about_each_row(stand) + about_whole_stand(stand)
  claim describe(stand, true)
    == about_each_row(stand) + roof_advice(stand) + "\n" + about_whole_stand(stand)
}
