// What the tool should say about a profile, worked out from README.md and NOTES.md. It shares
// neither code nor definitions with the program or its proofs.
import ./geometry { Length }
import ./model { height_at, model_ball, model_eye, model_is_clear, model_touchline }
import ./model_gaps { Kind, ModelGap, model_gaps, model_tightest }
import ./model_runs { clear_fronts, model_runs }
import ./model_stand { chosen_floors, most_clear_rows }
import ./profile { Profile, RoofEdge }

fn tightest_cells(gaps: [ModelGap]) -> Text {
  if model_tightest(gaps) is some(gap) { "{gap.name} {gap.spare}" } else { "nothing -" }
}

// Every railing that blocks the line is named, but only the worst of each other kind.
fn faults(gaps: [ModelGap], subject: Str) -> Text {
  blocking = gaps.filter(gap => gap.spare < 0)
  var text = ""
  if worst(blocking, :heads) is some(gap) {
    text += "{subject} is {-gap.spare} mm short of the clearance over the {gap.name}.\n"
  }

  for gap in blocking {
    if gap.kind == :railing {
      text += "{subject} is {-gap.spare} mm below the top of the {gap.name}.\n"
    }
  }

  if worst(blocking, :floor_edge) is some(gap) {
    text += "{subject} is {-gap.spare} mm below the {gap.name}.\n"
  }

  if worst(blocking, :roof_edge) is some(gap) {
    text += "{subject} is {-gap.spare} mm above the roof edge.\n"
  }

  text
}

fn worst(gaps: [ModelGap], kind: Kind) -> ModelGap? {
  model_tightest(gaps.filter(gap => gap.kind == kind))
}

fn run_tables(given: Profile, floors: [Length]) -> Text {
  max_runs = given.max_runs else return ""
  var text = ""
  for at, rows in model_runs(given, floors) {
    (first, last) = (rows[0], rows[rows.size - 1])
    text += "{at + 1} {first + 1} {last + 1} {floors[first] - floors[first - 1]} {rows.size}\n"
  }

  if not text.is_empty() { text = "Run First row Last row Step Count\n{text}\n" }
  text += "Most runs Back row's floor\n"
  for limit in 1..=max_runs {
    text += "{limit} {outcome(Profile { ..given, max_runs: limit })}\n"
  }

  "{text}any {outcome(Profile { ..given, max_runs: none })}\n\n"
}

fn outcome(given: Profile) -> Text {
  floors = chosen_floors(given)
  for row in 0..floors.size {
    if not model_is_clear(given, floors, row) { return "blocked at row {row + 1}" }
  }

  "{floors[floors.size - 1]}"
}

// The roof has to be over both lines of every row that's under it, at the edge and at the eyes.
// This looks at them all, and doesn't suppose that the back row needs the most.
fn roof_needed(given: Profile, floors: [Length]) -> Int? {
  edge = try given.roof
  var heights = List<Int>()
  for row in 0..floors.size {
    eye = model_eye(given, floors, row)
    if eye.distance < edge.distance { continue }
    heights.push(eye.height)
    heights.push(height_at(edge.distance, eye, model_touchline).up)
    heights.push(height_at(edge.distance, eye, model_ball(given)).up)
  }

  heights.max()
}

// The least that's needed by any stand that's allowed, and that nothing but the roof can block. A
// profile can't have a roof that's more than 1,000 km up.
fn roof_for_clear_stand(given: Profile) -> Int? {
  stands = clear_fronts(Profile { ..given, roof: none }).filter(floors => {
    runs = model_runs(given, floors).size
    floors.size == given.row_depths.size and runs <= (given.max_runs else runs)
  })

  heights = stands.filter_map(floors => roof_needed(given, floors))
  heights.filter(height => height <= 1_000_000_000).min()
}

fn headroom(floors: [Length], height: Int) -> Text {
  back_floor = floors[floors.size - 1]
  if height >= back_floor + 2000 { return "" }
  "That leaves only {height - back_floor} mm above the back row's floor.\n"
}

fn roof_advice(given: Profile, floors: [Length], is_blocked: Bool) -> Text {
  edge = given.roof else return "No row is under a roof.\n"
  needed = roof_needed(given, floors) else return "No row is under a roof.\n"
  if is_blocked and roof_for_clear_stand(given) is some(height) {
    raised = chosen_floors(Profile { ..given, roof: RoofEdge { ..edge, height } })
    return "For a clear stand, the roof has to be raised to {height} mm.\n{headroom(raised, height)}"
  }

  verb = if edge.height < needed { "has to be raised to" } else { "can be as low as" }
  var text = "For this stand, the roof {verb} {needed} mm.\n{headroom(floors, needed)}"
  if is_blocked {
    text += "No roof height clears every row, so don't build to this one.\n"
  }

  text
}

// All that follows the drawing, with single spaces between the table's columns.
pub fn model_report(given: Profile, with_roof_height: Bool = false) -> Text {
  floors = chosen_floors(given)
  rows = floors.size
  var lines = "Row Step Floor Touchline limit Spare High ball limit Spare View\n"
  var sentences = "", blocked = 0
  for row, floor in floors {
    low = model_gaps(given, floors, row, model_touchline)
    high = model_gaps(given, floors, row, model_ball(given))
    shown = high.filter(gap => gap.kind is :roof_edge | :roof_at_eyes or gap.spare < 0)
    is_clear = model_is_clear(given, floors, row)
    if not is_clear { blocked += 1 }

    step = floor - if row > 0 { floors[row - 1] } else { 0 }
    verdict = if is_clear { "clear" } else { "BLOCKED" }
    lines += "{row + 1} {step} {floor} {tightest_cells(low)} {tightest_cells(shown)} {verdict}\n"
    sentences += faults(low, "Row {row + 1}'s line to the touchline")
    sentences += faults(high, "Row {row + 1}'s line to the high ball")
    if low.first_where(gap => gap.kind == :roof_at_eyes and gap.spare < 0) is some(gap) {
      sentences += "Row {row + 1}'s eyes are {-gap.spare} mm above the roof.\n"
    }
  }

  if blocked > 0 { sentences += "\n" }
  if with_roof_height { sentences += "{roof_advice(given, floors, blocked > 0)}\n" }
  height = "The back row's floor is {floors[rows - 1]} mm above the pitch."
  "{lines}\n{sentences}{run_tables(given, floors)}{height}\n{conclusion(given, blocked)}\n"
}

fn conclusion(given: Profile, blocked: Int) -> Text {
  (rows, most_clear) = (given.row_depths.size, most_clear_rows(given))
  if most_clear == rows and given.max_runs is not none {
    return "Every row is clear, and within the limit on runs no clear stand has a lower back row."
  }

  if most_clear == rows {
    return "Every row is clear, and these steps make no lower stand that is."
  }

  hopeless = if most_clear == 0 { "row 1" } else { "all of rows 1 to {most_clear + 1}" }
  opening = if given.max_runs is none { "No" } else { "Within the limit on runs, no" }
  "Blocked rows: {blocked} of {rows}. {opening} choice of these steps clears {hopeless}."
}
