// Finds the lowest clear rows that a limit on runs allows. A clear row stays clear if the floor in
// front is lowered and its own step is kept. So of all the ways to build some rows within one
// budget of runs, only the one that ends lowest matters to the rows behind.
import ./geometry { Length }
import ./row_check { RowCheck }
import ./site { Site }

// Some rows from the front may have `runs` runs. They may also end with one more, if that has the
// step at index `joins` in the site's steps, since it then joins a run of the rows behind.
data Budget { runs: Size, joins: Size? }

// For one number of runs, the lowest floor without `joins`, and with each of its values.
data Floors { alone: Length?, joined: List<Length?> }

// For some number of rows, the lowest floor that the last can have within each budget. It's none if
// the budget can't clear them all.
data Layer { by_runs: List<Floors> }

fn Layer.lowest(self, budget: Budget) -> Length? {
  floors = @by_runs[budget.runs]
  if budget.joins is some(at) { floors.joined[at] } else { floors.alone }
}

// `layers` has one for each number of rows, from none to all of them.
pub type Search { pub readonly site: Site, pub readonly max_runs: Size, layers: List<Layer> }

pub fn Search.new(site: Site, max_runs: Size) -> Search {
  pitch = Floors { alone: 0, joined: List.filled(site.steps.size, 0) }
  var layers: List<Layer> = [Layer { by_runs: List.filled(max_runs + 1, pitch) }]
  for row in 0..site.rows.size { layers.push(next_layer(site, row, layers[row])) }
  Search { site, max_runs, layers }
}

fn next_layer(site: Site, row: Int, ahead: Layer) -> Layer {
  check = RowCheck(site, row)
  by_runs = List.filled_by(ahead.by_runs.size, runs => if site.shares_steps(row) {
    floors_in_run(check, site.steps, ahead, runs)
  } else {
    floors_outside_runs(check, site.steps_to(row), ahead.by_runs[runs])
  })

  Layer { by_runs }
}

// The row either uses up a run, or joins that of the rows behind.
fn floors_in_run(check: RowCheck, steps: [Length], ahead: Layer, runs: Int) -> Floors {
  var alone: Length? = none
  if runs > 0 {
    for at, step in steps {
      alone = lower(alone, clear_floor(check, ahead.by_runs[runs - 1].joined[at], step))
    }
  }

  joined = List.filled_by(steps.size, at => {
    lower(alone, clear_floor(check, ahead.by_runs[runs].joined[at], steps[at]))
  })

  Floors { alone, joined }
}

fn floors_outside_runs(check: RowCheck, steps: [Length], ahead: Floors) -> Floors {
  Floors {
    alone: lowest_clear_floor(check, ahead.alone, steps),
    joined: ahead.joined.map(below => lowest_clear_floor(check, below, steps)),
  }
}

fn lowest_clear_floor(check: RowCheck, below: Length?, steps: [Length]) -> Length? {
  var lowest: Length? = none
  for step in steps { lowest = lower(lowest, clear_floor(check, below, step)) }
  lowest
}

// The floor that's one step up from `below`, if the row is clear there.
fn clear_floor(check: RowCheck, below: Length?, step: Length) -> Length? {
  floor = try below
  if check.is_clear(floor, step) { floor + step } else { none }
}

fn lower(first: Length?, second: Length?) -> Length? {
  if first is some(floor) { min(floor, second else floor) } else { second }
}

// The floors of as many rows from the front as `limit` runs can clear. If that's all of them, the
// back row is as low as it can be. After that, they have the fewest runs, and then the lowest
// floors from the back.
pub fn Search.clear_front(self, limit: Size) -> List<Length> {
  require limit <= @max_runs

  rows = @site.rows.size
  var count = 0
  while count < rows and @layers[count + 1].by_runs[limit].alone is not none { count += 1 }

  by_runs = @layers[count].by_runs
  for runs in 0..limit {
    floor = by_runs[runs].alone else continue
    if count < rows or floor == by_runs[limit].alone { return @trace(count, runs) }
  }

  @trace(count, limit)
}

// A step up to a row, and the budget that it leaves for the rows in front.
data Move { step: Length, ahead: Budget }

fn moves(site: Site, row: Int, budget: Budget) -> List<Move> {
  if not site.shares_steps(row) {
    return site.steps_to(row).map(step => Move { step, ahead: budget })
  }

  var found = List<Move>()
  for at, step in site.steps {
    if budget.joins == at {
      found.push(Move { step, ahead: budget })
    } else if budget.runs > 0 {
      found.push(Move { step, ahead: Budget { runs: budget.runs - 1, joins: at } })
    }
  }

  found
}

// Works forward from the last row, to find the floors that lead to its lowest one.
fn Search.trace(self, count: Int, runs: Size) -> List<Length> {
  var floors: List<Length> = List.filled(count, 0)
  var budget = Budget { runs, joins: none }
  for row in reverse 0..count {
    floors[row] = @layers[row + 1].lowest(budget) else panic("the budget clears these rows")
    budget = @best_move(row, budget).ahead
  }

  floors
}

// Of the moves that give this row its lowest floor, the tallest has the lowest floor in front.
fn Search.best_move(self, row: Int, budget: Budget) -> Move {
  check = RowCheck(@site, row)
  lowest = @layers[row + 1].lowest(budget)
  moves(@site, row, budget)
      .filter(move => clear_floor(check, @layers[row].lowest(move.ahead), move.step) == lowest)
      .max_by(move => move.step)
    else panic("some move gave the lowest floor")
}
