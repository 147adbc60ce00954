// What the tool should say about a profile, worked out from README.md and NOTES.md. It shares
// neither code nor definitions with the program or its proofs.
import ./geometry { Length }
import ./model {
  Spot, every_stand, height_at, model_ball, model_eye, model_front, model_is_clear, model_steps,
  model_touchline,
}
import ./model_runs { best_front, clear_fronts, is_skipped, model_runs }
import ./profile { Profile, RoofEdge }

type Kind = heads | railing | floor_edge | roof_edge | roof_at_eyes

// `is_ahead` is true if it stays where it is when the row is raised.
data Gap { kind: Kind, name: Text, spare: Int, is_ahead: Bool = true }

// All that the line passes, in the order that settles a tie.
fn gaps(given: Profile, floors: [Length], row: Int, target: Spot) -> List<Gap> {
  eye = model_eye(given, floors, row)
  var found = List<Gap>()
  for ahead in reverse 0..row {
    other_eye = model_eye(given, floors, ahead)
    spare = height_at(other_eye.distance, eye, target).down - other_eye.height - given.clearance
    found.push(Gap { kind: :heads, name: "heads in row {ahead + 1}", spare })
  }

  for railing in reverse given.railings {
    number = railing.row else 0
    if number > row + 1 { continue }
    distance = railing.distance else model_front(given, number - 1)
    top = railing.height + if number > 0 { floors[number - 1] } else { 0 }
    spare = height_at(distance, eye, target).down - top
    found.push(Gap { kind: :railing, name: railing.name, spare, is_ahead: number <= row })
  }

  for under in reverse 0..=row {
    if floors[under] == 0 { continue }
    distance = model_front(given, under)
    spare = height_at(distance, eye, target).down - floors[under]
    name = "floor edge of row {under + 1}"
    found.push(Gap { kind: :floor_edge, name, spare, is_ahead: under < row })
  }

  if given.roof is some(edge) and edge.distance <= eye.distance {
    spare = edge.height - height_at(edge.distance, eye, target).up
    found.push(Gap { kind: :roof_edge, name: "roof edge", spare, is_ahead: false })
    over_eyes = edge.height - eye.height
    found.push(Gap {
      kind: :roof_at_eyes,
      name: "roof at the eyes",
      spare: over_eyes,
      is_ahead: false,
    })
  }

  found
}

fn sees_over_front(given: Profile, floors: [Length], row: Int) -> Bool {
  gaps(given, floors, row, model_touchline).all(gap => gap.spare >= 0 or not gap.is_ahead)
}

// Adds the rows behind `front`. It tries each row's steps from the lowest, and is left with the
// tallest if none is enough.
fn model_floors(given: Profile, front: [Length]) -> List<Length> {
  var floors = copy front
  for row in front.size..given.row_depths.size {
    below = floors.last() else 0
    floors.push(0)
    for step in model_steps(given, row).sorted() {
      floors[row] = below + step
      if sees_over_front(given, floors, row) { break }
    }
  }

  floors
}

pub fn model_floors_within(given: Profile, limit: Int) -> List<Length> {
  front = best_front(given, clear_fronts(given), limit)
  runs = model_runs(given, front)
  var steps = given.steps.sorted()
  if runs.size == limit {
    row = runs[limit - 1][0]
    steps = [front[row] - front[row - 1]]
  }

  var floors = List<Length>()
  for step in steps {
    floors = model_floors(Profile { ..given, steps: [step] }, front)
    behind = List.filled_by(floors.size, row => row).filter(row => row >= front.size)
    if behind.all(row => is_skipped(given, row) or sees_over_front(given, floors, row)) { break }
  }

  floors
}

fn tightest(found: [Gap]) -> Text {
  if found.min_by(gap => gap.spare) is some(gap) { "{gap.name} {gap.spare}" } else { "nothing -" }
}

fn faults(found: [Gap], subject: Str) -> Text {
  var text = ""
  for kind in [Kind.heads, :railing, :floor_edge, :roof_edge] {
    blocking = found.filter(gap => gap.kind == kind and gap.spare < 0)
    worst_first = blocking.sorted_by(gap => gap.spare)

    // `gaps` lists the railings from the profile's last to its first.
    named: List<Gap> = if kind == :railing {
      blocking.reversed()
    } else {
      copy worst_first.first_items(1)
    }

    fault = ["short of the clearance over", "below the top of", "below", "above"][Int(kind)]
    for gap in named {
      text += "{subject} is {-gap.spare} mm {fault} the {gap.name}.\n"
    }
  }

  text
}

// The most rows from the front that any stand that's allowed gives a clear view.
pub fn most_clear_rows(given: Profile) -> Int {
  if given.max_runs is some(limit) { return best_front(given, clear_fronts(given), limit).size }

  counts = every_stand(given).map(floors => {
    verdicts = List.filled_by(floors.size, row => model_is_clear(given, floors, row))
    verdicts.find(false) else floors.size
  })

  counts.max() else panic("there's always a stand")
}

fn chosen_floors(given: Profile) -> List<Length> {
  if given.max_runs is some(limit) {
    model_floors_within(given, limit)
  } else {
    model_floors(given, [])
  }
}

fn run_tables(given: Profile, floors: [Length]) -> Text {
  max_runs = given.max_runs else return ""
  var text = ""
  for at, rows in model_runs(given, floors) {
    (first, last) = (rows[0], rows[rows.size - 1])
    text += "{at + 1} {first + 1} {last + 1} {floors[first] - floors[first - 1]} {rows.size}\n"
  }

  if not text.is_empty() { text = "Run First row Last row Step Count\n{text}\n" }
  text += "Most runs Back row's floor\n"
  for limit in 1..=max_runs {
    text += "{limit} {outcome(Profile { ..given, max_runs: limit })}\n"
  }

  "{text}any {outcome(Profile { ..given, max_runs: none })}\n\n"
}

fn outcome(given: Profile) -> Text {
  floors = chosen_floors(given)
  for row in 0..floors.size {
    if not model_is_clear(given, floors, row) { return "blocked at row {row + 1}" }
  }

  "{floors[floors.size - 1]}"
}

// The roof has to be over both lines of every row that's under it, at the edge and at the eyes.
// This looks at them all, and doesn't suppose that the back row needs the most.
fn roof_needed(given: Profile, floors: [Length]) -> Int? {
  edge = try given.roof
  var heights = List<Int>()
  for row in 0..floors.size {
    eye = model_eye(given, floors, row)
    if eye.distance < edge.distance { continue }
    heights.push(eye.height)
    heights.push(height_at(edge.distance, eye, model_touchline).up)
    heights.push(height_at(edge.distance, eye, model_ball(given)).up)
  }

  heights.max()
}

// The least that's needed by any stand that's allowed, and that nothing but the roof can block. A
// profile can't have a roof that's more than 1,000 km up.
fn roof_for_clear_stand(given: Profile) -> Int? {
  stands = clear_fronts(Profile { ..given, roof: none }).filter(floors => {
    runs = model_runs(given, floors).size
    floors.size == given.row_depths.size and runs <= (given.max_runs else runs)
  })

  heights = stands.filter_map(floors => roof_needed(given, floors))
  heights.filter(height => height <= 1_000_000_000).min()
}

fn headroom(floors: [Length], height: Int) -> Text {
  back_floor = floors[floors.size - 1]
  if height >= back_floor + 2000 { return "" }
  "That leaves only {height - back_floor} mm above the back row's floor.\n"
}

fn roof_advice(given: Profile, floors: [Length], is_blocked: Bool) -> Text {
  edge = given.roof else return "No row is under a roof.\n"
  needed = roof_needed(given, floors) else return "No row is under a roof.\n"
  if is_blocked and roof_for_clear_stand(given) is some(height) {
    raised = chosen_floors(Profile { ..given, roof: RoofEdge { ..edge, height } })
    return "For a clear stand, the roof has to be raised to {height} mm.\n{headroom(raised, height)}"
  }

  verb = if edge.height < needed { "has to be raised to" } else { "can be as low as" }
  var text = "For this stand, the roof {verb} {needed} mm.\n{headroom(floors, needed)}"
  if is_blocked {
    text += "No roof height clears every row, so don't build to this one.\n"
  }

  text
}

// All that follows the drawing, with single spaces between the table's columns.
pub fn model_report(given: Profile, with_roof_height: Bool = false) -> Text {
  floors = chosen_floors(given)
  rows = floors.size
  var lines = "Row Step Floor Touchline limit Spare High ball limit Spare View\n"
  var sentences = "", blocked = 0
  for row, floor in floors {
    low = gaps(given, floors, row, model_touchline)
    high = gaps(given, floors, row, model_ball(given))
    shown = high.filter(gap => gap.kind is :roof_edge | :roof_at_eyes or gap.spare < 0)
    is_clear = model_is_clear(given, floors, row)
    if not is_clear { blocked += 1 }

    step = floor - if row > 0 { floors[row - 1] } else { 0 }
    verdict = if is_clear { "clear" } else { "BLOCKED" }
    lines += "{row + 1} {step} {floor} {tightest(low)} {tightest(shown)} {verdict}\n"
    sentences += faults(low, "Row {row + 1}'s line to the touchline")
    sentences += faults(high, "Row {row + 1}'s line to the high ball")
    if low.first_where(gap => gap.kind == :roof_at_eyes and gap.spare < 0) is some(gap) {
      sentences += "Row {row + 1}'s eyes are {-gap.spare} mm above the roof.\n"
    }
  }

  if blocked > 0 { sentences += "\n" }
  if with_roof_height { sentences += "{roof_advice(given, floors, blocked > 0)}\n" }
  height = "The back row's floor is {floors[rows - 1]} mm above the pitch."
  "{lines}\n{sentences}{run_tables(given, floors)}{height}\n{conclusion(given, blocked)}\n"
}

fn conclusion(given: Profile, blocked: Int) -> Text {
  (rows, most_clear) = (given.row_depths.size, most_clear_rows(given))
  if most_clear == rows and given.max_runs is not none {
    return "Every row is clear, and within the limit on runs no clear stand has a lower back row."
  }

  if most_clear == rows {
    return "Every row is clear, and these steps make no lower stand that is."
  }

  hopeless = if most_clear == 0 { "row 1" } else { "all of rows 1 to {most_clear + 1}" }
  opening = if given.max_runs is none { "No" } else { "Within the limit on runs, no" }
  "Blocked rows: {blocked} of {rows}. {opening} choice of these steps clears {hopeless}."
}
