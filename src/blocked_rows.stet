// The report's sentences on why rows are blocked.
import ./definitions/true_report { names_blocking_railings, names_railing, names_railings_on }
import ./geometry { Point, touchline }
import ./row_table { obstacle_name }
import ./stand { Stand }
import ./view { Obstacle, Sight, blocking_gaps, blocks }

pub fn explain_blocked_rows(stand: Stand) -> Text {
  claim every row in 0..stand.floors.size { names_blocking_railings(stand, row, result) }

  ball = stand.site.high_ball
  var text = ""
  for row, seen in stand.views {
    invariant every done in 0..row { names_blocking_railings(stand, done, text) }

    line = "Row {row + 1}'s line"
    text += explain_line(stand, row, touchline, seen.touchline, "{line} to the touchline")
    text += explain_line(stand, row, ball, seen.high_ball, "{line} to the high ball")

    // Both lines share this gap, so the row gets one sentence.
    if seen.touchline.roof_at_eyes is some(gap) and blocks(gap) {
      text += "Row {row + 1}'s eyes are {-gap.spare} mm above the roof.\n"
    }
  }

  text
}

fn explain_line(stand: Stand, row: Int, target: Point, sight: Sight, subject: Str) -> Text {
  proved require 0 <= row < stand.floors.size and target.distance <= 0

  spec line = stand.line(row, target)
  proved require line.is_described_by(sight)
  claim names_railings_on(line, subject, result)

  var text = ""
  gaps = blocking_gaps(stand.site, stand.floors, row, target, sight)
  for at, gap in gaps {
    invariant every done in 0..at {
      if gaps[done].obstacle is :railing(named) { names_railing(line, subject, named, text) }
    }

    name = obstacle_name(stand, gap.obstacle)
    text += "{subject} is {-gap.spare} mm {wrong_side_of(gap.obstacle)} the {name}.\n"
  }

  text
}

fn wrong_side_of(obstacle: Obstacle) -> Str {
  match obstacle {
    :heads(_) => "short of the clearance over"
    :railing(_) => "below the top of"
    :floor_edge(_) => "below"
    :roof_edge | :roof_at_eyes => "above"
  }
}
