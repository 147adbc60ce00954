// Puts a stand into words: a table of its rows, what blocks any of them, and a summary.
import unicode
import ./design_proof { no_choice_does_better }
import ./geometry { Length, Point, touchline }
import ./meaning {
  is_true_roof_advice, is_true_row, is_true_summary, is_true_table, names_blocking_railings,
  names_railing, names_railings_on,
}
import ./roof { lowest_clear_roof, lowest_roof }
import ./run_tables { run_limit_table, run_table }
import ./stand { Stand }
import ./view { Gap, Obstacle, Sight }
import ./visibility

pub fn describe(stand: Stand, with_roof_height: Bool = false) -> Text {
  claim result.starts_with(row_table(stand)) and result.ends_with(summary(stand))
  claim if stand.max_runs is some(limit) { result.contains(run_limit_table(stand.site, limit)) }
  claim every row in 0..stand.floors.size { names_blocking_railings(stand, row, result) }
  claim never panics

  roof = if with_roof_height { "{roof_advice(stand)}\n" } else { "" }
  first_part(stand) + roof + last_part(stand)
}

// Asking for the roof height adds that advice and a blank line, and changes nothing else.
pub proof fn roof_advice_is_all_that_is_added(stand: Stand) {
  claim describe(stand, false) == first_part(stand) + last_part(stand)
  claim describe(stand, true) == first_part(stand) + roof_advice(stand) + "\n" + last_part(stand)
}

fn first_part(stand: Stand) -> Text { paragraph(row_table(stand)) + paragraph(blockages(stand)) }

fn last_part(stand: Stand) -> Text {
  limit = stand.max_runs else return summary(stand)
  paragraph(run_table(stand)) + paragraph(run_limit_table(stand.site, limit)) + summary(stand)
}

// Adds a blank line, unless there's nothing to say.
fn paragraph(text: Str) -> Text {
  if text.is_empty() { "" } else { "{text}\n" }
}

table Column         | title: Str        | align: unicode.Align {
  row                | "Row"             | :right
  step               | "Step"            | :right
  floor              | "Floor"           | :right
  touchline_obstacle | "Touchline limit" | :left
  touchline_spare    | "Spare"           | :right
  high_ball_obstacle | "High ball limit" | :left
  high_ball_spare    | "Spare"           | :right
  verdict            | "View"            | :left
}

fn row_table(stand: Stand) -> Text {
  claim result == unicode.format_table(table_cells(stand), Column.all.map(column => column.align))

  unicode.format_table(table_cells(stand), Column.all.map(column => column.align))
}

fn table_cells(stand: Stand) -> List<List<Text>> {
  claim is_true_table(stand, result)

  var lines: List<List<Text>> = [Column.all.map(column => "{column.title}")]
  for row in 0..stand.views.size { lines.push(row_cells(stand, row)) }
  lines
}

fn row_cells(stand: Stand, row: Int) -> List<Text> {
  require 0 <= row < stand.views.size
  claim is_true_row(stand, row, result)

  Column.all.map(column => cell(stand, row, column))
}

fn cell(stand: Stand, row: Int, column: Column) -> Text {
  require 0 <= row < stand.views.size
  claim if column is :verdict {
    (result == "clear") == visibility.has_clear_view(stand.site, stand.floors, row)
  }

  match column {
    :row => "{row + 1}"
    :step => "{stand.step_to(row)}"
    :floor => "{stand.floors[row]}"
    :touchline_obstacle => obstacle_cell(stand, stand.touchline_gap(row))
    :touchline_spare => spare_cell(stand.touchline_gap(row))
    :high_ball_obstacle => obstacle_cell(stand, stand.high_ball_gap(row))
    :high_ball_spare => spare_cell(stand.high_ball_gap(row))
    :verdict => if stand.views[row].is_clear() { "clear" } else { "BLOCKED" }
  }
}

fn obstacle_cell(stand: Stand, gap: Gap?) -> Text {
  if gap is some(found) { obstacle_name(stand, found.obstacle) } else { "nothing" }
}

fn spare_cell(gap: Gap?) -> Text {
  if gap is some(found) { "{found.spare}" } else { "-" }
}

fn obstacle_name(stand: Stand, obstacle: Obstacle) -> Text {
  match obstacle {
    :heads(row) => "heads in row {row + 1}"
    :railing(at) => stand.site.railings[at].name
    :floor_edge(row) => "floor edge of row {row + 1}"
    :roof_edge => "roof edge"
    :roof_at_eyes => "roof at the eyes"
  }
}

fn blockages(stand: Stand) -> Text {
  claim every row in 0..stand.floors.size { names_blocking_railings(stand, row, result) }

  ball = stand.site.high_ball
  var text = ""
  for row, seen in stand.views {
    invariant every done in 0..row { names_blocking_railings(stand, done, text) }

    line = "Row {row + 1}'s line"
    text += blockages_of(stand, row, touchline, seen.touchline, "{line} to the touchline")
    text += blockages_of(stand, row, ball, seen.high_ball, "{line} to the high ball")

    // Both lines share this gap, so the row gets one sentence.
    if seen.touchline.roof_at_eyes is some(gap) and view.blocks(gap) {
      text += "Row {row + 1}'s eyes are {-gap.spare} mm above the roof.\n"
    }
  }

  text
}

// Every railing that blocks the line is named, but only the worst of the heads and of the floors.
fn blockages_of(stand: Stand, row: Int, target: Point, sight: Sight, subject: Str) -> Text {
  proved require 0 <= row < stand.floors.size and target.distance <= 0
  proved require stand.line(row, target).is_described_by(sight)
  claim names_railings_on(stand.line(row, target), subject, result)

  railings = if view.blocks(sight.railing) {
    railing_blockages(stand, row, target, subject)
  } else {
    ""
  }

  blockage(stand, subject, "short of the clearance over", sight.heads)
    + railings
    + blockage(stand, subject, "below", sight.floor_edge)
    + blockage(stand, subject, "above", sight.roof_edge)
}

fn railing_blockages(stand: Stand, row: Int, target: Point, subject: Str) -> Text {
  proved require 0 <= row < stand.floors.size and target.distance <= 0

  spec line = stand.line(row, target)
  claim names_railings_on(line, subject, result)

  var text = ""
  gaps = view.blocking_railings(stand.site, stand.floors, row, target)
  for at, gap in gaps {
    invariant every done in 0..at {
      if gaps[done].obstacle is :railing(named) { names_railing(line, subject, named, text) }
    }

    text += blockage(stand, subject, "below the top of", gap)
  }

  text
}

// It's empty unless the line is blocked there.
fn blockage(stand: Stand, subject: Str, fault: Str, gap: Gap?) -> Text {
  if gap is some(found) and view.blocks(found) {
    "{subject} is {-found.spare} mm {fault} the {obstacle_name(stand, found.obstacle)}.\n"
  } else {
    ""
  }
}

fn roof_advice(stand: Stand) -> Text {
  claim is_true_roof_advice(stand, result)

  (some(edge), some(lowest)) =
    (stand.site.roof, lowest_roof(stand)) else return "No row is under a roof.\n"

  advice = if edge.height >= lowest { "can be as low as" } else { "has to be raised to" }
  headroom = headroom_note(lowest, stand.floors[stand.floors.size - 1])
  as_printed = "For this stand, the roof {advice} {lowest} mm.\n{headroom}"
  if stand.is_clear() { return as_printed }

  match lowest_clear_roof(stand) {
    some(roof) => "For a clear stand, the roof has to be raised to {roof.height} mm.\n"
      + headroom_note(roof.height, roof.back_floor)
    none => as_printed + "No roof height clears every row, so don't build to this one.\n"
  }
}

// The profile doesn't say how tall people are, so one height stands for everyone.
const standing_room = 2000

fn headroom_note(roof_height: Int, back_floor: Length) -> Text {
  if roof_height >= back_floor + standing_room { return "" }
  "That leaves only {roof_height - back_floor} mm above the back row's floor.\n"
}

fn summary(stand: Stand) -> Text {
  claim is_true_summary(stand, result)

  rows = stand.floors.size
  proof no_choice_does_better(stand, rows)
  height = "The back row's floor is {stand.floors[rows - 1]} mm above the pitch.\n"
  first_blocked = stand.first_blocked_row() else {
    best = if stand.max_runs is none {
      "these steps make no lower stand that is"
    } else {
      "within the limit on runs no clear stand has a lower back row"
    }

    return "{height}Every row is clear, and {best}.\n"
  }

  proof no_choice_does_better(stand, first_blocked + 1)
  blocked = stand.blocked_count()
  hopeless = if first_blocked == 0 { "row 1" } else { "all of rows 1 to {first_blocked + 1}" }
  opening = if stand.max_runs is none { "No" } else { "Within the limit on runs, no" }
  "{height}Blocked rows: {blocked} of {rows}. {opening} choice of these steps clears {hopeless}.\n"
}
