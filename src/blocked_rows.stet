// The report's sentences on why rows are blocked.
import ./geometry { Point, touchline }
import ./meaning { names_blocking_railings, names_railing, names_railings_on }
import ./row_table { obstacle_name }
import ./stand { Stand }
import ./view { Gap, Sight }

pub fn blockages(stand: Stand) -> Text {
  claim every row in 0..stand.floors.size { names_blocking_railings(stand, row, result) }

  ball = stand.site.high_ball
  var text = ""
  for row, seen in stand.views {
    invariant every done in 0..row { names_blocking_railings(stand, done, text) }

    line = "Row {row + 1}'s line"
    text += blockages_of(stand, row, touchline, seen.touchline, "{line} to the touchline")
    text += blockages_of(stand, row, ball, seen.high_ball, "{line} to the high ball")

    // Both lines share this gap, so the row gets one sentence.
    if seen.touchline.roof_at_eyes is some(gap) and view.blocks(gap) {
      text += "Row {row + 1}'s eyes are {-gap.spare} mm above the roof.\n"
    }
  }

  text
}

// Every railing that blocks the line is named, but only the worst of the heads and of the floors.
fn blockages_of(stand: Stand, row: Int, target: Point, sight: Sight, subject: Str) -> Text {
  proved require 0 <= row < stand.floors.size and target.distance <= 0
  proved require stand.line(row, target).is_described_by(sight)
  claim names_railings_on(stand.line(row, target), subject, result)

  railings = if view.blocks(sight.railing) {
    railing_blockages(stand, row, target, subject)
  } else {
    ""
  }

  blockage(stand, subject, "short of the clearance over", sight.heads)
    + railings
    + blockage(stand, subject, "below", sight.floor_edge)
    + blockage(stand, subject, "above", sight.roof_edge)
}

fn railing_blockages(stand: Stand, row: Int, target: Point, subject: Str) -> Text {
  proved require 0 <= row < stand.floors.size and target.distance <= 0

  spec line = stand.line(row, target)
  claim names_railings_on(line, subject, result)

  var text = ""
  gaps = view.blocking_railings(stand.site, stand.floors, row, target)
  for at, gap in gaps {
    invariant every done in 0..at {
      if gaps[done].obstacle is :railing(named) { names_railing(line, subject, named, text) }
    }

    text += blockage(stand, subject, "below the top of", gap)
  }

  text
}

// It's empty unless the line is blocked there.
fn blockage(stand: Stand, subject: Str, fault: Str, gap: Gap?) -> Text {
  if gap is some(found) and view.blocks(found) {
    "{subject} is {-found.spare} mm {fault} the {obstacle_name(stand, found.obstacle)}.\n"
  } else {
    ""
  }
}
