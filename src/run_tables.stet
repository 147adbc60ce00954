// The report's two tables for a limit on runs: the stand's runs, and what each extra run saves.
import unicode
import ./geometry { Length }
import ./profile { RunLimit }
import ./runs { runs_in }
import ./search { Search }
import ./site { Site }
import ./stand { Stand }

// It's empty if the stand has no runs.
pub fn run_table(stand: Stand) -> Text {
  runs = runs_in(stand.site, stand.floors)
  if runs.is_empty() { return "" }

  var lines: List<List<Text>> = [["Run", "First row", "Last row", "Step", "Count"]]
  for at, run in runs {
    lines.push([
      "{at + 1}",
      "{run.first_row + 1}",
      "{run.last_row + 1}",
      "{run.step}",
      "{run.count}",
    ])
  }

  unicode.format_table(lines, [:right, :right, :right, :right, :right])
}

pub fn limit_table(site: Site, max_runs: RunLimit) -> Text {
  unicode.format_table(limit_cells(site, max_runs), [:right, :right])
}

fn limit_cells(site: Site, max_runs: RunLimit) -> List<List<Text>> {
  search = Search(site, max_runs)
  var lines: List<List<Text>> = [["Most runs", "Back row's floor"]]
  for limit in 1..max_runs + 1 {
    lines.push(["{limit}", outcome(site, search.clear_front(limit))])
  }

  unlimited = Stand.lowest(site)
  clear_rows = unlimited.first_blocked_row() else site.rows.size
  lines.push(["any", outcome(site, unlimited.floors[..clear_rows])])
  lines
}

// `front` has the floors of a stand's rows, up to the first that's blocked.
fn outcome(site: Site, front: [Length]) -> Text {
  if front.size < site.rows.size {
    "blocked at row {front.size + 1}"
  } else {
    "{front[front.size - 1]}"
  }
}
