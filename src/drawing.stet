// Draws a stand's section in characters. It's a sketch to scale, and no verdict depends on it.
import ./geometry { Point, touchline }
import ./stand { Stand }

const max_columns = 76
const max_lines = 32

// These extra lines leave room to see a sight line go over the roof edge.
const sky_lines = 2

// A terminal's cells are about twice as tall as they're wide.
const cell_aspect = 2

// `lines` starts at the pitch and goes up. Each cell is `scale` mm wide.
type Canvas { lines: List<List<Char>>, scale: Int }

fn Canvas.new(width: Int, height: Int) -> Canvas {
  scale = max(width / max_columns, height / (max_lines * cell_aspect)) + 1
  line_count = height / (scale * cell_aspect) + 1 + sky_lines
  Canvas { lines: List.filled(line_count, List.filled(width / scale + 1, Char(' '))), scale }
}

fn Canvas.column(self, distance: Int) -> Int { distance / @scale }

fn Canvas.line(self, height: Int) -> Int { height / (@scale * cell_aspect) }

// Fills a column from `bottom` up to just below `top`.
fn Canvas.post(edit self, column: Int, bottom: Int, top: Int, mark: Char) {
  if top <= bottom { return }
  for line in @line(bottom)..=@line(top - 1) { @lines[line][column] = mark }
}

// Draws the part of the line that's inside the picture.
fn Canvas.sight_line(edit self, eye: Point, target: Point) {
  for column in 0..@column(eye.distance) {
    rise = (eye.height - target.height) * (column * @scale + @scale / 2 - target.distance)
    line = @line(target.height + rise / (eye.distance - target.distance))
    if line < @lines.size { @lines[line][column] = '.' }
  }
}

fn Canvas.text(self) -> Text {
  var text = ""
  for cells in reverse @lines {
    line = cells.map(mark => "{mark}").join("")
    is_unused_sky = text.is_empty() and line.is_blank()
    if not is_unused_sky { text += "{line.trim_end()}\n" }
  }

  "{text}^{"-".repeat(@lines[0].size - 1)}\n"
}

pub fn draw(stand: Stand) -> Text {
  site = stand.site
  back_row = site.rows.size - 1
  var canvas = Canvas(right_edge(stand), highest_point(stand))

  // Every row's lines would be a blur, so this shows the row that says most about the design.
  shown = stand.first_blocked_row() else back_row
  canvas.sight_line(site.eye(stand.floors, shown), touchline)
  canvas.sight_line(site.eye(stand.floors, shown), site.high_ball)
  draw_structure(edit canvas, stand)
  draw_eyes(edit canvas, stand)

  """
    {canvas.text()}
    ^ touchline   # stand   | railing   = roof, from its edge
    o clear eye   X blocked eye   . sight lines of row {shown + 1}
    Each character is {canvas.scale} mm wide and {canvas.scale * cell_aspect} mm tall.

    """
}

fn right_edge(stand: Stand) -> Int {
  rows = stand.site.rows
  max(rows[rows.size - 1].back, stand.site.roof?.distance else 0)
}

fn highest_point(stand: Stand) -> Int {
  site = stand.site
  var highest: Int = site.eye(stand.floors, site.rows.size - 1).height
  for railing in site.railings { highest = max(highest, railing.top(stand.floors).height) }
  max(highest, site.roof?.height else 0)
}

fn draw_structure(edit canvas: Canvas, stand: Stand) {
  for at, row in stand.site.rows {
    for column in canvas.column(row.front)..=canvas.column(row.back) {
      canvas.post(column, 0, stand.floors[at], '#')
    }
  }

  for railing in stand.site.railings {
    top = railing.top(stand.floors)
    canvas.post(canvas.column(top.distance), top.height - railing.height, top.height, '|')
  }

  if stand.site.roof is some(edge) {
    line = canvas.line(edge.height)
    for column in canvas.column(edge.distance)..canvas.lines[line].size {
      canvas.lines[line][column] = '='
    }
  }
}

fn draw_eyes(edit canvas: Canvas, stand: Stand) {
  for row, seen in stand.views {
    eye = stand.site.eye(stand.floors, row)
    (line, column) = (canvas.line(eye.height), canvas.column(eye.distance))
    edit cell = canvas.lines[line][column]

    // Where several rows share a cell, a clear one mustn't hide a blocked one.
    if cell != 'X' {
      cell = if seen.is_clear() { 'o' } else { 'X' }
    }
  }
}
