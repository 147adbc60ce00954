// Steps in the proof that no line has less room than the table says. Nothing here runs.
import ./definitions/room { Line }
import ./definitions/visibility { stays_under_roof, top_of }
import ./geometry { touchline }
import ./view { Obstacle }

// A straight line that has this gap at the roof's edge and at the eye has it all the way between.
pub proof fn roof_is_closest_at_an_end(line: Line, gap: Int) {
  require if line.passes(:roof_edge) {
    gap <= line.spare(:roof_edge) and gap <= line.spare(:roof_at_eyes)
  }

  claim stays_under_roof(line.site, line.floors, line.row, line.target, gap)

  if line.site.roof is some(edge) and line.passes(:roof_edge) {
    eye = line.site.rows[line.row].eye
    prove line.above(edge.distance, edge.height - gap) <= 0
    prove line.above(eye, edge.height - gap) <= 0
  }
}

// Behind the touchline, the line to a high ball is never below the line to the touchline.
pub proof fn high_ball_has_more_room(low: Line, high: Line, obstacle: Obstacle) {
  require low == Line { ..high, target: touchline }, low.passes(obstacle)
  require obstacle is not :roof_edge | :roof_at_eyes
  claim high.passes(obstacle) and low.spare(obstacle) <= high.spare(obstacle)

  (distance, top) = match obstacle {
    :heads(ahead) =>
      (low.site.rows[ahead].eye, low.floors[ahead] + low.site.eye_height + low.site.clearance)
    :railing(at) => (low.site.railings[at].distance, top_of(low.site.railings[at], low.floors))
    :floor_edge(under) => (low.site.rows[under].front, low.floors[under])
    :roof_edge | :roof_at_eyes => (0, 0)
  }

  // Raise the obstacle by its spare. It's still under the low line, so it's no higher than the eye,
  // and the high line passes over it too.
  prove 0 < distance < low.run()
  prove low.above(distance, top + low.spare(obstacle)) >= 0
  prove top + low.spare(obstacle) <= low.floors[low.row] + low.site.eye_height
  prove high.above(distance, top + low.spare(obstacle)) >= 0
  prove low.spare(obstacle) * high.run() <= high.scaled_gap(obstacle)
}
