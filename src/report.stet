// Puts a stand into words: a table of its rows, what blocks any of them, and a summary.
import unicode
import ./geometry { Length }
import ./lowest { no_choice_does_better }
import ./meaning {
  is_true_roof_advice, is_true_row, is_true_summary, is_true_table, names_blocking_railings,
}
import ./roof { lowest_clear_roof, lowest_roof }
import ./run_tables { limit_table, run_table }
import ./stand { Stand }
import ./view { Limit, Obstacle, Sight }
import ./visibility

pub fn describe(stand: Stand, with_roof_height: Bool = false) -> Text {
  claim result.starts_with(row_table(stand)) and result.ends_with(summary(stand))
  claim if stand.max_runs is some(limit) { result.contains(limit_table(stand.site, limit)) }
  claim every row in 0..stand.floors.size { names_blocking_railings(stand, row, result) }
  claim never panics

  roof = if with_roof_height { "{roof_advice(stand)}\n" } else { "" }
  first_part(stand) + roof + last_part(stand)
}

// Asking for the roof height adds that advice and a blank line, and changes nothing else.
pub proof fn roof_advice_is_all_that_is_added(stand: Stand) {
  claim describe(stand, false) == first_part(stand) + last_part(stand)
  claim describe(stand, true) == first_part(stand) + roof_advice(stand) + "\n" + last_part(stand)
}

fn first_part(stand: Stand) -> Text { paragraph(row_table(stand)) + paragraph(blockages(stand)) }

fn last_part(stand: Stand) -> Text {
  limit = stand.max_runs else return summary(stand)
  paragraph(run_table(stand)) + paragraph(limit_table(stand.site, limit)) + summary(stand)
}

// Adds a blank line, unless there's nothing to say.
fn paragraph(text: Str) -> Text {
  if text.is_empty() { "" } else { "{text}\n" }
}

table Column      | title: Str        | align: unicode.Align {
  row             | "Row"             | :right
  step            | "Step"            | :right
  floor           | "Floor"           | :right
  touchline_limit | "Touchline limit" | :left
  touchline_spare | "Spare"           | :right
  high_ball_limit | "High ball limit" | :left
  high_ball_spare | "Spare"           | :right
  verdict         | "View"            | :left
}

fn row_table(stand: Stand) -> Text {
  claim result == unicode.format_table(table_cells(stand), Column.all.map(column => column.align))

  unicode.format_table(table_cells(stand), Column.all.map(column => column.align))
}

fn table_cells(stand: Stand) -> List<List<Text>> {
  claim is_true_table(stand, result)

  var lines: List<List<Text>> = [Column.all.map(column => "{column.title}")]
  for row in 0..stand.views.size { lines.push(row_cells(stand, row)) }
  lines
}

fn row_cells(stand: Stand, row: Int) -> List<Text> {
  require 0 <= row < stand.views.size
  claim is_true_row(stand, row, result)

  Column.all.map(column => cell(stand, row, column))
}

fn cell(stand: Stand, row: Int, column: Column) -> Text {
  require 0 <= row < stand.views.size
  claim if column is :verdict {
    (result == "clear") == visibility.has_clear_view(stand.site, stand.floors, row)
  }

  match column {
    :row => "{row + 1}"
    :step => "{stand.step_to(row)}"
    :floor => "{stand.floors[row]}"
    :touchline_limit => limit_name(stand, stand.touchline_limit(row))
    :touchline_spare => limit_spare(stand.touchline_limit(row))
    :high_ball_limit => limit_name(stand, stand.high_ball_limit(row))
    :high_ball_spare => limit_spare(stand.high_ball_limit(row))
    :verdict => if stand.views[row].is_clear() { "clear" } else { "BLOCKED" }
  }
}

fn limit_name(stand: Stand, limit: Limit?) -> Text {
  if limit is some(found) { obstacle_name(stand, found.obstacle) } else { "nothing" }
}

fn limit_spare(limit: Limit?) -> Text {
  if limit is some(found) { "{found.spare}" } else { "-" }
}

fn obstacle_name(stand: Stand, obstacle: Obstacle) -> Text {
  match obstacle {
    :heads(row) => "heads in row {row + 1}"
    :railing(at) => stand.site.railings[at].name
    :floor_edge(row) => "floor edge of row {row + 1}"
    :roof_edge => "roof edge"
    :roof_at_eyes => "roof at the eyes"
  }
}

fn blockages(stand: Stand) -> Text {
  var text = ""
  for row, seen in stand.views {
    text += blockages_of(stand, seen.touchline, "Row {row + 1}'s line to the touchline")
    text += blockages_of(stand, seen.high_ball, "Row {row + 1}'s line to the high ball")
    if seen.touchline.roof_at_eyes is some(limit) and view.blocks(limit) {
      text += "Row {row + 1}'s eyes are {-limit.spare} mm above the roof.\n"
    }
  }

  text
}

fn blockages_of(stand: Stand, sight: Sight, subject: Str) -> Text {
  var text = ""
  for limit in sight.limits() {
    if not view.blocks(limit) { continue }
    fault = match limit.obstacle {
      :heads(_) => "short of the clearance over"
      :railing(_) => "below the top of"
      :floor_edge(_) => "below"
      :roof_edge => "above"
      :roof_at_eyes => continue  // Both lines share this limit, so the row gets one sentence.
    }

    text += "{subject} is {-limit.spare} mm {fault} the {obstacle_name(stand, limit.obstacle)}.\n"
  }

  text
}

fn roof_advice(stand: Stand) -> Text {
  claim is_true_roof_advice(stand, result)

  (some(edge), some(lowest)) =
    (stand.site.roof, lowest_roof(stand)) else return "No row is under a roof.\n"

  advice = if edge.height >= lowest { "can be as low as" } else { "has to be raised to" }
  headroom = headroom_note(lowest, stand.floors[stand.floors.size - 1])
  as_printed = "For this stand, the roof {advice} {lowest} mm.\n{headroom}"
  if stand.is_clear() { return as_printed }

  match lowest_clear_roof(stand) {
    some(roof) => "For a clear stand, the roof has to be raised to {roof.height} mm.\n"
      + headroom_note(roof.height, roof.back_floor)
    none => as_printed + "No roof height clears every row, so don't build to this one.\n"
  }
}

// The profile doesn't say how tall people are, so one height stands for everyone.
const standing_room = 2000

fn headroom_note(roof_height: Int, back_floor: Length) -> Text {
  if roof_height >= back_floor + standing_room { return "" }
  "That leaves only {roof_height - back_floor} mm above the back row's floor.\n"
}

fn summary(stand: Stand) -> Text {
  claim is_true_summary(stand, result)

  rows = stand.floors.size
  proof no_choice_does_better(stand, rows)
  height = "The back row's floor is {stand.floors[rows - 1]} mm above the pitch.\n"
  first_blocked = stand.first_blocked_row() else {
    best = if stand.max_runs is none {
      "these steps make no lower stand that is"
    } else {
      "within the limit on runs no clear stand has a lower back row"
    }

    return "{height}Every row is clear, and {best}.\n"
  }

  proof no_choice_does_better(stand, first_blocked + 1)
  blocked = stand.blocked_count()
  hopeless = if first_blocked == 0 { "row 1" } else { "all of rows 1 to {first_blocked + 1}" }
  opening = if stand.max_runs is none { "No" } else { "Within the limit on runs, no" }
  "{height}Blocked rows: {blocked} of {rows}. {opening} choice of these steps clears {hopeless}.\n"
}
