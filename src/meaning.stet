// When the report's words and numbers are true of a stand. Only claims use these definitions, and
// they call none of the code that they judge.
import ./design { floor_before }
import ./geometry { touchline }
import ./site { Site }
import ./stand { Stand }
import ./view { Limit, Obstacle }
import ./visibility { has_clear_view }

pub spec fn is_true_table(stand: Stand, lines: [List<Text>]) -> Bool {
  lines.size == stand.floors.size + 1
    and lines[0]
      == ["Row", "Step", "Floor", "Touchline limit", "Spare", "High ball limit", "Spare", "View"]
    and every row in 0..stand.floors.size { is_true_row(stand, row, lines[row + 1]) }
}

pub spec fn is_true_row(stand: Stand, row: Int, cells: [Text]) -> Bool {
  opaque

  require 0 <= row < stand.floors.size

  cells.size == 8
    and cells[0] == "{row + 1}"
    and cells[1] == "{stand.floors[row] - floor_before(stand.floors, row)}"
    and cells[2] == "{stand.floors[row]}"
    and (any limit: Limit? {
      stand.line(row, touchline).is_tightest(limit) and shows(stand.site, limit, cells[3], cells[4])
    })
    and (any limit: Limit? {
      stand.line(row, stand.site.high_ball).is_high_ball_limit(limit)
        and shows(stand.site, limit, cells[5], cells[6])
    })
    and cells[7] == if has_clear_view(stand.site, stand.floors, row) { "clear" } else { "BLOCKED" }
}

pub spec fn shows(site: Site, limit: Limit?, name: Str, spare: Str) -> Bool {
  match limit {
    some(found) => names(site, found.obstacle, name) and spare == "{found.spare}"
    none => name == "nothing" and spare == "-"
  }
}

spec fn names(site: Site, obstacle: Obstacle, name: Str) -> Bool {
  match obstacle {
    :heads(row) => name == "heads in row {row + 1}"
    :railing(at) => at < site.railings.size and name == site.railings[at].name
    :roof => name == "roof edge"
  }
}
