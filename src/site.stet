// Everything about a stand that's known before its heights are chosen.
import ./definitions/as_given { has_given_rows, has_given_steps, is_as_given }
import ./definitions/fit { fits_together, own_steps_fit, railing_fits, rows_fit }
import ./geometry { Length, Point, PositiveLength, max_length }
import ./profile { Name, Profile, Steps }

// The distances of a row's two edges and its spectators' eyes.
pub data Row { front: PositiveLength, eye: PositiveLength, back: PositiveLength }
  where front < eye <= back

// `row` is the index of the row that it stands on, or none if it's on the ground.
pub data Railing { name: Name, distance: PositiveLength, height: Length, row: Size? }

pub type Site {
  pub readonly rows: List<Row>,
  pub readonly eye_height: PositiveLength,
  pub readonly clearance: Length,
  pub readonly front_steps: Steps,
  pub readonly steps: Steps,
  pub readonly own_steps: List<Steps?>,  // for each row
  pub readonly railings: List<Railing>,
  pub readonly roof: Point?,
  pub readonly high_ball: Point,
}
  claim @rows.size > 0 and are_in_order(@rows)
  claim every railing in @railings { is_placed(railing, @rows) }
  claim every step in @front_steps { step * @rows.size <= max_length }
  claim every step in @steps { step * @rows.size <= max_length }
  claim @own_steps.size == @rows.size and are_low_enough(@own_steps)
  claim @high_ball.distance <= 0
  claim if @roof is some(edge) { edge.distance >= 0 and edge.height <= max_length }
  claim if @roof is some(edge) {
    edge.distance <= @rows[@rows.size - 1].eye or edge.distance >= @rows[@rows.size - 1].back
  }

pub spec fn are_in_order(rows: [Row]) -> Bool {
  every row in 0..rows.size {
    every ahead in 0..row { rows[ahead].back <= rows[row].front }
  }
}

pub spec fn are_low_enough(own_steps: [Steps?]) -> Bool {
  every own in own_steps {
    if own is some(steps) {
      every step in steps { step * own_steps.size <= max_length }
    }
  }
}

pub spec fn is_placed(railing: Railing, rows: [Row]) -> Bool {
  match railing.row {
    some(row) => row < rows.size and railing.distance == rows[row].front
    none => rows.size > 0 and railing.distance <= rows[0].front
  }
}

// The ways in which a profile's values can fail to fit together.
pub type Misfit =
  | too_deep
  | too_tall
  | eye_outside_row(number: Int)
  | railing_needs_one_place(Name)
  | railing_on_missing_row(Name)
  | railing_under_stand(Name)
  | own_steps_for_front_row
  | own_steps_for_missing_row(number: Int)
  | own_steps_repeated(number: Int)
  | own_steps_too_tall
  | roof_behind_back_row_eyes

pub fn Misfit.message(self) -> Text {
  limit = "{max_length.with_commas()} mm"
  match self {
    :too_deep => "the rows end more than {limit} from the touchline"
    :too_tall => "the tallest step times the number of rows is more than {limit}"
    :eye_outside_row(number) => "row {number} has to be deeper than eye_from_back"
    :railing_needs_one_place(name) => "railing \"{name}\" needs a distance or a row, but not both"
    :railing_on_missing_row(name) => "railing \"{name}\" is on a row that the stand doesn't have"
    :railing_under_stand(name) => "railing \"{name}\" is behind the stand's front, so give its row"
    :own_steps_for_front_row => "own_steps can't be for row 1, which uses front_steps"
    :own_steps_for_missing_row(number) => "own_steps has row {number}, which the stand doesn't have"
    :own_steps_repeated(number) => "own_steps has row {number} twice"
    :own_steps_too_tall =>
      "in own_steps, the tallest step times the number of rows is more than {limit}"
    :roof_behind_back_row_eyes =>
      "the roof's edge can't be between the back row's eyes and the stand's back edge"
  }
}

pub fn Site.new(given: Profile) -> Site {
  // A profile is accepted exactly when it keeps the rules.
  claim succeeds == fits_together(given)
  claim never panics

  // Every measurement is the one that the club gave.
  claim if succeeds {
    has_given_rows(result.rows, given)
      and result.rows.size == given.row_depths.size
      and result.eye_height == given.eye_height
      and result.clearance == given.clearance
      and result.front_steps == given.front_steps
      and result.steps == given.steps
      and has_given_steps(result.own_steps, given.own_steps)
      and result.high_ball.distance == -given.high_ball.into_pitch
      and result.high_ball.height == given.high_ball.height
  }

  claim if succeeds {
    match given.roof {
      some(edge) => result.roof == Point { distance: edge.distance, height: edge.height }
      none => result.roof is none
    }
  }

  claim if succeeds {
    result.railings.size == given.railings.size
      and every at, railing in result.railings { is_as_given(railing, given.railings[at]) }
  }

  rows = lay_out_rows(given)
  tallest_step = max_length / rows.size
  if given.front_steps.any(step => step > tallest_step)
      or given.steps.any(step => step > tallest_step) {
    fail Misfit.too_tall
  }

  railings = given.railings.map(railing => place_railing(railing, rows))
  own_steps = own_steps_by_row(given)

  // Such a roof is over the stand but over nobody's eyes, so no sight line would check it.
  back_row = rows[rows.size - 1]
  if given.roof is some(edge) and back_row.eye < edge.distance < back_row.back {
    fail Misfit.roof_behind_back_row_eyes
  }

  Site {
    rows,
    eye_height: given.eye_height,
    clearance: given.clearance,
    front_steps: given.front_steps,
    steps: given.steps,
    own_steps,
    railings,
    roof: given.roof.map(edge => Point { distance: edge.distance, height: edge.height }),
    high_ball: Point { distance: -given.high_ball.into_pitch, height: given.high_ball.height },
  }
}

fn lay_out_rows(given: Profile) -> List<Row> {
  claim succeeds == rows_fit(given)
  claim if succeeds {
    result.size == given.row_depths.size and has_given_rows(result, given) and are_in_order(result)
  }

  claim if succeeds {
    result[result.size - 1].back == given.front + given.row_depths.sum()
  }

  var rows = List<Row>()
  var front: PositiveLength = given.front
  for at, depth in given.row_depths {
    if depth <= given.eye_from_back { fail Misfit.eye_outside_row(at + 1) }
    back = PositiveLength.of(front + depth) else fail Misfit.too_deep
    rows.push(Row { front, eye: back - given.eye_from_back, back })
    front = back
  }

  rows
}

fn own_steps_by_row(given: Profile) -> List<Steps?> {
  claim succeeds == own_steps_fit(given)
  claim if succeeds {
    result.size == given.row_depths.size
      and has_given_steps(result, given.own_steps)
      and are_low_enough(result)
  }

  rows = given.row_depths.size
  var by_row: List<Steps?> = List.filled(rows, none)
  for own in given.own_steps {
    if own.row == 1 { fail Misfit.own_steps_for_front_row }
    if own.row < 1 or own.row > rows { fail Misfit.own_steps_for_missing_row(own.row) }
    if by_row[own.row - 1] is not none { fail Misfit.own_steps_repeated(own.row) }
    if own.steps.any(step => step > max_length / rows) { fail Misfit.own_steps_too_tall }
    by_row[own.row - 1] = own.steps
  }

  by_row
}

fn place_railing(given: profile.Railing, rows: [Row]) -> Railing {
  require rows.size > 0
  claim succeeds == railing_fits(given, rows[0].front, rows.size)
  claim if succeeds { is_placed(result, rows) and is_as_given(result, given) }

  name = given.name
  match (given.distance, given.row) {
    (some(distance), none) => {
      if distance > rows[0].front { fail Misfit.railing_under_stand(name) }
      Railing { name, distance, height: given.height, row: none }
    }
    (none, some(number)) => {
      if number < 1 or number > rows.size { fail Misfit.railing_on_missing_row(name) }
      Railing { name, distance: rows[number - 1].front, height: given.height, row: number - 1 }
    }
    else => fail Misfit.railing_needs_one_place(name)
  }
}

// The same site, with its roof raised or lowered. The edge stays at its distance.
pub fn Site.with_roof_height(self, height: Length) -> Site {
  Site { ..self, roof: @roof.map(edge => Point { ..edge, height }) }
}

// The heights that are available for the step up to this row.
pub fn Site.steps_to(self, row: Int) -> [Length] {
  require 0 <= row < @rows.size

  if row == 0 { return @front_steps }
  if @own_steps[row] is some(own) { own } else { @steps }
}

// Whether this row's step comes from `steps`, and so belongs to a run.
pub fn Site.shares_steps(self, row: Int) -> Bool {
  require 0 <= row < @rows.size

  row > 0 and @own_steps[row] is none
}

// In these four, `floors` has to reach as far back as the row that's asked about.
pub fn Site.eye(self, floors: [Length], row: Int) -> Point {
  require 0 <= row < floors.size <= @rows.size

  Point { distance: @rows[row].eye, height: floors[row] + @eye_height }
}

// The lowest point at which a line from further back may cross this row.
pub fn Site.over_heads(self, floors: [Length], row: Int) -> Point {
  require 0 <= row < floors.size <= @rows.size

  Point { distance: @rows[row].eye, height: floors[row] + @eye_height + @clearance }
}

// The front edge of this row's floor, which is the part that a line comes closest to.
pub fn Site.floor_edge(self, floors: [Length], row: Int) -> Point {
  require 0 <= row < floors.size <= @rows.size

  Point { distance: @rows[row].front, height: floors[row] }
}

pub fn Railing.top(self, floors: [Length]) -> Point {
  require @is_in_front_of(floors.size)

  Point {
    distance: @distance,
    height: if @row is some(row) { floors[row] + @height } else { @height },
  }
}

// Whether it's on the ground or on an earlier row, so that it doesn't rise with this one.
pub fn Railing.is_in_front_of(self, row: Int) -> Bool {
  if @row is some(own) { own < row } else { true }
}
