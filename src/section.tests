// Reads a drawing back from its text, as a committee would: by the scale and the row in its key.
import ./model { Spot }

// `lines` starts at the pitch and goes up. `named_row` is an index.
pub data Section {
  lines: List<Text>,
  columns: Int,
  cell_width: Int,
  cell_height: Int,
  named_row: Int,
}

pub fn Section.read(text: Str) -> Section {
  lines = text.lines()
  ground = lines.find_where(line => line.starts_with("^")) else panic("no ground in {text}")
  Section {
    lines: lines[..ground].reversed().map(line => "{line}"),
    columns: lines[ground].size,
    cell_width: number_after("Each character is ", text),
    cell_height: number_after(" mm wide and ", text),
    named_row: number_after("sight lines of row ", text) - 1,
  }
}

fn number_after(label: Str, text: Str) -> Int {
  text.cut_text(label).1?.words().first()?.to_int() else panic("no number after {label} in {text}")
}

pub data Cell { column: Int, line: Int }

pub fn Section.cell_at(self, spot: Spot) -> Cell {
  Cell { column: spot.distance / @cell_width, line: spot.height / @cell_height }
}

// Blanks aren't printed at the end of a line, or above the picture.
pub fn Section.mark(self, cell: Cell) -> Char {
  Char(@lines.get(cell.line)?.get(cell.column) else ' ')
}

pub fn Section.cells_marked(self, mark: Char) -> Set<Cell> {
  var cells = Set<Cell>()
  for line, text in @lines {
    for column, found in text.char_list() {
      if found == mark { cells.add(Cell { column, line }) }
    }
  }

  cells
}
