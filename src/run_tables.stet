// The report's two tables for a limit on runs: the stand's runs, and what each extra run saves.
import unicode
import ./definitions/true_report { is_true_run_limit_line, is_true_run_limit_table, shows_outcome }
import ./design_proof { ends_as_best_front_does, unlimited_stands_end_alike }
import ./geometry { Length }
import ./profile { RunLimit }
import ./runs { runs_in }
import ./search { Search }
import ./site { Site }
import ./stand { Stand }

// It's empty if the stand has no runs.
pub fn run_table(stand: Stand) -> Text {
  runs = runs_in(stand.site, stand.floors)
  if runs.is_empty() { return "" }

  var lines: List<List<Text>> = [["Run", "First row", "Last row", "Step", "Count"]]
  for at, run in runs {
    lines.push([
      "{at + 1}",
      "{run.first_row + 1}",
      "{run.last_row + 1}",
      "{run.step}",
      "{run.count}",
    ])
  }

  unicode.format_table(lines, [:right, :right, :right, :right, :right])
}

pub fn run_limit_table(site: Site, max_runs: RunLimit) -> Text {
  claim result == unicode.format_table(run_limit_cells(site, max_runs), [:right, :right])

  unicode.format_table(run_limit_cells(site, max_runs), [:right, :right])
}

fn run_limit_cells(site: Site, max_runs: RunLimit) -> List<List<Text>> {
  claim is_true_run_limit_table(site, max_runs, result)
  claim never panics

  search = Search(site, max_runs)
  var lines: List<List<Text>> = [["Most runs", "Back row's floor"]]
  for limit in 1..max_runs + 1 { lines.push(limited_line(search, limit)) }
  lines.push(unlimited_line(site))
  lines
}

fn limited_line(search: Search, limit: RunLimit) -> List<Text> {
  require limit <= search.max_runs
  claim is_true_run_limit_line(search.site, limit, result)
  claim never panics

  front = search.clear_front(limit)
  cell = outcome(search.site, front)
  prove every stand: Stand {
    if stand.site == search.site and stand.max_runs == limit { shows_outcome(stand, cell) }
  } by {
    ends_as_best_front_does(stand, limit, front)
  }

  ["{limit}", cell]
}

fn unlimited_line(site: Site) -> List<Text> {
  claim is_true_run_limit_line(site, none, result)
  claim never panics

  unlimited = Stand.lowest(site)
  front = unlimited.floors[..unlimited.first_blocked_row() else site.rows.size]
  cell = outcome(site, front)
  prove every stand: Stand {
    if stand.site == site and stand.max_runs is none { shows_outcome(stand, cell) }
  } by {
    unlimited_stands_end_alike(stand, unlimited, front.size)
  }

  ["any", cell]
}

// `front` has the floors of a stand's rows, up to the first that's blocked.
fn outcome(site: Site, front: [Length]) -> Text {
  if front.size < site.rows.size {
    "blocked at row {front.size + 1}"
  } else {
    "{front[front.size - 1]}"
  }
}
