// When the report's words and numbers are true of a stand. Only claims use these definitions, and
// they call none of the code that they judge.
import ../geometry { touchline }
import ../profile { RunLimit }
import ../site { Site }
import ../stand { Stand }
import ../view { Gap, Obstacle }
import ./choices { no_back_row_is_lower, no_choice_clears, no_clear_choice_is_lower }
import ./roof_heights {
  has_row_under_roof, is_lowest_clear_roof, is_lowest_roof, is_rerun, no_roof_height_clears,
}
import ./room { Line }
import ./steps { floor_before }
import ./visibility { clears, has_clear_view, is_all_clear }

pub spec fn is_true_table(stand: Stand, lines: [List<Text>]) -> Bool {
  lines.size == stand.floors.size + 1
    and lines[0]
      == ["Row", "Step", "Floor", "Touchline limit", "Spare", "High ball limit", "Spare", "View"]
    and every row in 0..stand.floors.size { is_true_row(stand, row, lines[row + 1]) }
}

pub spec fn is_true_row(stand: Stand, row: Int, cells: [Text]) -> Bool {
  opaque

  require 0 <= row < stand.floors.size

  cells.size == 8
    and cells[0] == "{row + 1}"
    and cells[1] == "{stand.floors[row] - floor_before(stand.floors, row)}"
    and cells[2] == "{stand.floors[row]}"
    and (any gap: Gap? {
      stand.line(row, touchline).is_tightest(gap) and shows(stand.site, gap, cells[3], cells[4])
    })
    and (any gap: Gap? {
      stand.line(row, stand.site.high_ball).is_high_ball_gap(gap)
        and shows(stand.site, gap, cells[5], cells[6])
    })
    and cells[7] == if has_clear_view(stand.site, stand.floors, row) { "clear" } else { "BLOCKED" }
}

pub spec fn shows(site: Site, gap: Gap?, name: Str, spare: Str) -> Bool {
  match gap {
    some(found) => names(site, found.obstacle, name) and spare == "{found.spare}"
    none => name == "nothing" and spare == "-"
  }
}

spec fn names(site: Site, obstacle: Obstacle, name: Str) -> Bool {
  match obstacle {
    :heads(row) => name == "heads in row {row + 1}"
    :railing(at) => at < site.railings.size and name == site.railings[at].name
    :floor_edge(row) => name == "floor edge of row {row + 1}"
    :roof_edge => name == "roof edge"
    :roof_at_eyes => name == "roof at the eyes"
  }
}

// The text has a sentence on each railing that blocks either of this row's lines.
pub spec fn names_blocking_railings(stand: Stand, row: Int, text: Str) -> Bool {
  require 0 <= row < stand.floors.size

  names_railings_on(stand.line(row, touchline), "Row {row + 1}'s line to the touchline", text)
    and names_railings_on(
      stand.line(row, stand.site.high_ball),
      "Row {row + 1}'s line to the high ball",
      text,
    )
}

pub spec fn names_railings_on(line: Line, subject: Str, text: Str) -> Bool {
  every at in 0..line.site.railings.size {
    if line.passes(:railing(at)) and line.spare(:railing(at)) < 0 {
      names_railing(line, subject, at, text)
    }
  }
}

pub spec fn names_railing(line: Line, subject: Str, at: Size, text: Str) -> Bool {
  require line.passes(:railing(at))

  (short, name) = (-line.spare(:railing(at)), line.site.railings[at].name)
  text.contains("{subject} is {short} mm below the top of the {name}.\n")
}

pub spec fn is_true_run_limit_table(site: Site, max_runs: RunLimit, lines: [List<Text>]) -> Bool {
  lines.size == max_runs + 2
    and lines[0] == ["Most runs", "Back row's floor"]
    and (every limit in 1..max_runs + 1 { is_true_run_limit_line(site, limit, lines[limit]) })
    and is_true_run_limit_line(site, none, lines[max_runs + 1])
}

// The line describes the stand that this site gets with this limit, whichever one that is.
pub spec fn is_true_run_limit_line(site: Site, max_runs: RunLimit?, cells: [Text]) -> Bool {
  opaque

  cells.size == 2
    and (if max_runs is some(limit) { cells[0] == "{limit}" } else { cells[0] == "any" })
    and every stand: Stand {
      if stand.site == site and stand.max_runs == max_runs { shows_outcome(stand, cells[1]) }
    }
}

pub spec fn shows_outcome(stand: Stand, cell: Str) -> Bool {
  rows = stand.floors.size
  (if is_all_clear(stand.site, stand.floors) { cell == "{stand.floors[rows - 1]}" })
    and every row in 0..rows {
      if clears(stand.site, stand.floors, row) and not clears(stand.site, stand.floors, row + 1) {
        cell == "blocked at row {row + 1}"
      }
    }
}

pub spec fn is_true_roof_advice(stand: Stand, text: Str) -> Bool {
  opaque

  if not has_row_under_roof(stand.site) { return text == "No row is under a roof.\n" }
  if is_all_clear(stand.site, stand.floors) { return gives_own_height(stand, text, "") }
  warning = "No roof height clears every row, so don't build to this one.\n"
  gives_clear_height(stand, text)
    or (gives_own_height(stand, text, warning) and no_roof_height_clears(stand))
}

pub spec fn gives_own_height(stand: Stand, text: Str, ending: Str) -> Bool {
  stand.site.roof is some(edge) and any height: Int {
    rest = headroom_line(stand, height) + ending
    is_lowest_roof(stand, height)
      and if edge.height >= height {
        text == "For this stand, the roof can be as low as {height} mm.\n" + rest
      } else {
        text == "For this stand, the roof has to be raised to {height} mm.\n" + rest
      }
  }
}

pub spec fn gives_clear_height(stand: Stand, text: Str) -> Bool {
  stand.site.roof is some(edge) and any height: Int {
    is_lowest_clear_roof(stand, height) and edge.height < height and every other: Stand {
      if is_rerun(stand, other) and other.site.roof is some(raised) and raised.height == height {
        text
          == "For a clear stand, the roof has to be raised to {height} mm.\n"
            + headroom_line(other, height)
      }
    }
  }
}

// What has to follow a roof height that's given for this stand.
spec fn headroom_line(stand: Stand, height: Int) -> Str {
  room = height - stand.floors[stand.floors.size - 1]
  if room < 2000 { "That leaves only {room} mm above the back row's floor.\n" } else { "" }
}

pub spec fn is_true_summary(stand: Stand, text: Str) -> Bool {
  opaque

  site = stand.site
  rows = site.rows.size
  height = "The back row's floor is {stand.floors[rows - 1]} mm above the pitch.\n"
  if is_all_clear(site, stand.floors) {
    return if stand.max_runs is some(limit) {
      text
          == height
            + "Every row is clear, and within the limit on runs no clear stand has a lower back row.\n"
        and no_back_row_is_lower(site, limit, stand.floors)
    } else {
      text == height + "Every row is clear, and these steps make no lower stand that is.\n"
        and no_clear_choice_is_lower(site, stand.floors)
    }
  }

  blocked = range_list(0, rows).count(row => not has_clear_view(site, stand.floors, row))
  opening = if stand.max_runs is none { "No" } else { "Within the limit on runs, no" }
  any count in 1..=rows {
    hopeless = if count == 1 { "row 1" } else { "all of rows 1 to {count}" }
    text
        == height
          + "Blocked rows: {blocked} of {rows}. {opening} choice of these steps clears {hopeless}.\n"
      and no_choice_clears(site, stand.max_runs, count)
      and clears(site, stand.floors, count - 1)
  }
}
