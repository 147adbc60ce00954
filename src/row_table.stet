// The report's table of rows: each one's step and floor, its tightest gaps, and its verdict.
import unicode
import ./definitions/true_report { is_true_row, is_true_table }
import ./definitions/visibility
import ./stand { Stand }
import ./view { Gap, Obstacle }

table Column         | title: Str        | align: unicode.Align {
  row                | "Row"             | :right
  step               | "Step"            | :right
  floor              | "Floor"           | :right
  touchline_obstacle | "Touchline limit" | :left
  touchline_spare    | "Spare"           | :right
  high_ball_obstacle | "High ball limit" | :left
  high_ball_spare    | "Spare"           | :right
  verdict            | "View"            | :left
}

pub fn row_table(stand: Stand) -> Text {
  claim result == unicode.format_table(table_cells(stand), Column.all.map(column => column.align))

  unicode.format_table(table_cells(stand), Column.all.map(column => column.align))
}

fn table_cells(stand: Stand) -> List<List<Text>> {
  claim is_true_table(stand, result)

  var lines: List<List<Text>> = [Column.all.map(column => "{column.title}")]
  for row in 0..stand.views.size { lines.push(row_cells(stand, row)) }
  lines
}

fn row_cells(stand: Stand, row: Int) -> List<Text> {
  require 0 <= row < stand.views.size
  claim is_true_row(stand, row, result)

  Column.all.map(column => cell(stand, row, column))
}

fn cell(stand: Stand, row: Int, column: Column) -> Text {
  require 0 <= row < stand.views.size
  claim if column is :verdict {
    (result == "clear") == visibility.has_clear_view(stand.site, stand.floors, row)
  }

  match column {
    :row => "{row + 1}"
    :step => "{stand.step_to(row)}"
    :floor => "{stand.floors[row]}"
    :touchline_obstacle => obstacle_cell(stand, stand.touchline_gap(row))
    :touchline_spare => spare_cell(stand.touchline_gap(row))
    :high_ball_obstacle => obstacle_cell(stand, stand.high_ball_gap(row))
    :high_ball_spare => spare_cell(stand.high_ball_gap(row))
    :verdict => if stand.views[row].is_clear() { "clear" } else { "BLOCKED" }
  }
}

fn obstacle_cell(stand: Stand, gap: Gap?) -> Text {
  if gap is some(found) { obstacle_name(stand, found.obstacle) } else { "nothing" }
}

fn spare_cell(gap: Gap?) -> Text {
  if gap is some(found) { "{found.spare}" } else { "-" }
}

pub fn obstacle_name(stand: Stand, obstacle: Obstacle) -> Text {
  match obstacle {
    :heads(row) => "heads in row {row + 1}"
    :railing(at) => stand.site.railings[at].name
    :floor_edge(row) => "floor edge of row {row + 1}"
    :roof_edge => "roof edge"
    :roof_at_eyes => "roof at the eyes"
  }
}
