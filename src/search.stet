// Finds the lowest clear rows that a limit on runs allows. A clear row stays clear if the floor in
// front is lowered and its own step is kept. So of all the ways to build some rows within one
// budget of runs, only the one that ends lowest matters to the rows behind.
part search_proof

import ./definitions/steps { available_steps, floor_before, is_in_a_run, run_steps }
import ./fronts { is_allowed_front, is_best_front, is_clear_front, is_good_step }
import ./geometry { Length, max_length }
import ./profile { RunLimit }
import ./row_check { RowCheck, is_clear_behind, stays_clear_if_lower }
import ./runs
import ./site { Site }

// Some rows from the front may have `runs` runs. They may also end with one more, if that has the
// step at index `joins` in the site's steps, since it then joins a run of the rows behind.
data Budget { runs: Size, joins: Size? }

// A step up to a row, and the budget that it leaves for the rows in front.
data Move { step: Length, ahead: Budget }

// For one number of runs, the lowest floor without `joins`, and with each of its values.
data Floors { alone: Length?, joined: List<Length?> }

// For some number of rows, the lowest floor that the last can have within each budget. It's none if
// the budget can't clear them all.
data Layer { by_runs: List<Floors> }

fn Layer.lowest(self, budget: Budget) -> Length? {
  require budget.runs < @by_runs.size
  require if budget.joins is some(at) { at < @by_runs[budget.runs].joined.size }

  floors = @by_runs[budget.runs]
  if budget.joins is some(at) { floors.joined[at] } else { floors.alone }
}

// `layers` has one for each number of rows, from none to all of them.
pub type Search { pub readonly site: Site, pub readonly max_runs: Size, layers: List<Layer> }
  claim @layers.size == @site.rows.size + 1 and are_layers(@site, @max_runs, @layers)

pub fn Search.new(site: Site, max_runs: RunLimit) -> Search {
  claim result.site == site and result.max_runs == max_runs
  claim never panics

  pitch = Floors { alone: 0, joined: List.filled(site.steps.size, 0) }
  var layers: List<Layer> = [Layer { by_runs: List.filled(max_runs + 1, pitch) }]
  for row in 0..site.rows.size { layers.push(next_layer(site, row, layers[row])) }

  Search { site, max_runs, layers }
}

fn next_layer(site: Site, row: Int, ahead: Layer) -> Layer {
  proved require 0 <= row < site.rows.size and is_sound(site, row, ahead)
  claim result.by_runs.size == ahead.by_runs.size and is_sound(site, row + 1, result)
  claim follows(site, row, ahead, result)
  claim never panics

  check = RowCheck(site, row)
  by_runs = List.filled_by(ahead.by_runs.size, runs => if site.shares_steps(row) {
    floors_in_run(check, ahead, runs)
  } else {
    floors_outside_runs(check, ahead, runs)
  })

  Layer { by_runs }
}

// The row either uses up a run, or joins that of the rows behind.
fn floors_in_run(check: RowCheck, ahead: Layer, runs: Size) -> Floors {
  proved require is_in_a_run(check.site, check.row)
  proved require is_sound(check.site, check.row, ahead) and runs < ahead.by_runs.size
  claim are_in_range(check.site, check.row + 1, result)
  claim are_lowest(check.site, check.row, ahead, runs, result)
  claim never panics

  steps = check.site.steps
  alone = if runs > 0 { lowest_new_run(check, ahead.by_runs[runs - 1]) } else { none }
  joined = List.filled_by(steps.size, at => {
    lower(alone, clear_floor(check, ahead.by_runs[runs].joined[at], steps[at]))
  })

  proof alone_is_lowest(check.site, check.row, ahead, runs, alone)
  prove every at, floor in joined {
    is_lowest(check.site, check.row, ahead, Budget { runs, joins: at }, floor)
  } by {
    joined_is_lowest(check.site, check.row, ahead, runs, at, alone, floor)
  }

  Floors { alone, joined }
}

fn lowest_new_run(check: RowCheck, ahead: Floors) -> Length? {
  proved require is_in_a_run(check.site, check.row) and are_in_range(check.site, check.row, ahead)
  claim is_in_range(check.site, check.row + 1, result)
  claim is_lowest_new_run(check.site, check.row, ahead, result)
  claim never panics

  var lowest: Length? = none
  for at, step in check.site.steps {
    lowest = lower(lowest, clear_floor(check, ahead.joined[at], step))
  }

  lowest
}

fn floors_outside_runs(check: RowCheck, ahead: Layer, runs: Size) -> Floors {
  proved require not is_in_a_run(check.site, check.row)
  proved require is_sound(check.site, check.row, ahead) and runs < ahead.by_runs.size
  claim are_in_range(check.site, check.row + 1, result)
  claim are_lowest(check.site, check.row, ahead, runs, result)
  claim never panics

  alone = lowest_clear_floor(check, ahead.by_runs[runs].alone)
  joined = ahead.by_runs[runs].joined.map(below => lowest_clear_floor(check, below))
  proof outside_is_lowest(check.site, check.row, ahead, Budget { runs, joins: none }, alone)

  // A row outside the runs leaves every budget as it is, so the same goes for each of the others.
  prove every at, floor in joined {
    is_lowest(check.site, check.row, ahead, Budget { runs, joins: at }, floor)
  } by {
    outside_is_lowest(check.site, check.row, ahead, Budget { runs, joins: at }, floor)
  }

  Floors { alone, joined }
}

fn lowest_clear_floor(check: RowCheck, below: Length?) -> Length? {
  proved require is_in_range(check.site, check.row, below)
  claim is_in_range(check.site, check.row + 1, result)
  claim is_lowest_from(check.site, check.row, below, result)
  claim never panics

  var lowest: Length? = none
  for step in check.site.steps_to(check.row) {
    lowest = lower(lowest, clear_floor(check, below, step))
  }

  lowest
}

// The floor that's one step up from `below`, if the row is clear there.
fn clear_floor(check: RowCheck, below: Length?, step: Length) -> Length? {
  proved require is_in_range(check.site, check.row, below)
  proved require available_steps(check.site, check.row).has(step)
  claim is_same(result, reached(check.site, check.row, below, step))
  claim is_in_range(check.site, check.row + 1, result)
  claim never panics

  floor = try below
  if check.is_clear(floor, step) { floor + step } else { none }
}

fn lower(first: Length?, second: Length?) -> Length? {
  if first is some(floor) { min(floor, second else floor) } else { second }
}

// The floors of as many rows from the front as `limit` runs can clear. If that's all of them, the
// back row is as low as it can be. After that, they have the fewest runs, and then the lowest
// floors from the back.
pub fn Search.clear_front(self, limit: Size) -> List<Length> {
  require limit <= @max_runs
  claim is_best_front(@site, limit, result)
  claim never panics

  count = @most_clear_rows(limit)
  front = @trace(count, @fewest_runs(count, limit))
  proof no_front_is_better(self, limit, front)
  front
}

fn Search.most_clear_rows(self, limit: Size) -> Size {
  require limit <= @max_runs
  claim result <= @site.rows.size and @layers[result].by_runs[limit].alone is not none
  claim result == @site.rows.size or @layers[result + 1].by_runs[limit].alone is none
  claim never panics

  for row in 0..@site.rows.size {
    if @layers[row + 1].by_runs[limit].alone is none { return row }
  }

  @site.rows.size
}

// The fewest runs that clear `count` rows. If that's all of them, the back row mustn't be any
// higher than it is with `limit` runs.
fn Search.fewest_runs(self, count: Size, limit: Size) -> Size {
  proved require count <= @site.rows.size and limit <= @max_runs

  spec best = @layers[count].by_runs[limit].alone
  proved require best is not none
  claim result <= limit and @layers[count].by_runs[result].alone is not none
  claim if count == @site.rows.size { @layers[count].by_runs[result].alone == best }
  claim never panics

  by_runs = @layers[count].by_runs
  for runs in 0..limit {
    floor = by_runs[runs].alone else continue
    if count < @site.rows.size or floor == by_runs[limit].alone { return runs }
  }

  limit
}

// Works toward the pitch from the last of `count` rows, to find the floors that lead to its lowest.
fn Search.trace(self, count: Size, runs: Size) -> List<Length> {
  proved require count <= @site.rows.size and runs <= @max_runs
  proved require @layers[count].by_runs[runs].alone is not none
  claim result.size == count and is_allowed_front(@site, runs, result)
  claim if count > 0 { @layers[count].by_runs[runs].alone == result[count - 1] }
  claim never panics

  var floors: List<Length> = List.filled(count, 0)
  var budgets = List.filled(count + 1, Budget { runs, joins: none })
  for row in reverse 0..count {
    invariant is_budget(@site, @layers[row], budgets[row])
      and @layers[row].lowest(budgets[row]) is not none

    // Each row that's done is a move between its own budget and that of the rows in front.
    invariant every done in row..count {
      is_traced(self, done, budgets[done], budgets[done + 1], floors[done])
    }

    floors[row] =
      @layers[row + 1].lowest(budgets[row + 1]) else panic("the budget clears these rows")
    budgets[row] = @best_move(row, budgets[row + 1]).ahead
  }

  proof traced_front_is_allowed(self, floors, budgets, count)
  floors
}

// Of the moves that give this row its lowest floor, the tallest has the lowest floor in front.
fn Search.best_move(self, row: Size, budget: Budget) -> Move {
  proved require row < @site.rows.size and is_budget(@site, @layers[row + 1], budget)
  proved require @layers[row + 1].lowest(budget) is not none
  claim gives(@site, row, @layers[row], budget, result, @layers[row + 1].lowest(budget))
  claim never panics

  check = RowCheck(@site, row)
  lowest = @layers[row + 1].lowest(budget)
  prove is_lowest(@site, row, @layers[row], budget, lowest)
  var best: Move? = none
  options = moves(@site, row, budget)
  for at, move in options {
    invariant if best is none {
      every done in 0..at {
        not gives(@site, row, @layers[row], budget, options[done], lowest)
      }
    }

    if clear_floor(check, @layers[row].lowest(move.ahead), move.step) != lowest { continue }
    if best is some(found) and found.step >= move.step { continue }
    best = move
  }

  best else panic("some move gave the lowest floor")
}

fn moves(site: Site, row: Size, budget: Budget) -> List<Move> {
  require row < site.rows.size
  claim every move in result { is_move(site, row, budget, move) }
  claim every move: Move {
    if is_move(site, row, budget, move) { result.has(move) }
  }

  claim never panics

  if not site.shares_steps(row) {
    return site.steps_to(row).map(step => Move { step, ahead: budget })
  }

  var found = List<Move>()
  for at, step in site.steps {
    if budget.joins == at { found.push(Move { step, ahead: budget }) }
    if budget.runs > 0 {
      found.push(Move { step, ahead: Budget { runs: budget.runs - 1, joins: at } })
    }
  }

  found
}
