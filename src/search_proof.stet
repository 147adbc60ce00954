// What the search's layers hold, and the proof that tracing them gives the best front.
part of search

// Each layer follows from the one before, and the first is the pitch.
spec fn are_layers(site: Site, max_runs: Int, layers: [Layer]) -> Bool {
  0 < layers.size <= site.rows.size + 1
    and (every count, layer in layers {
      layer.by_runs.size == max_runs + 1 and is_sound(site, count, layer)
    })
    and (every floors in layers[0].by_runs {
      floors.alone == 0 and every floor in floors.joined { floor == 0 }
    })
    and every row in 0..layers.size - 1 { follows(site, row, layers[row], layers[row + 1]) }
}

spec fn is_sound(site: Site, count: Int, layer: Layer) -> Bool {
  every floors in layer.by_runs { are_in_range(site, count, floors) }
}

spec fn are_in_range(site: Site, count: Int, floors: Floors) -> Bool {
  floors.joined.size == site.steps.size
    and is_in_range(site, count, floors.alone)
    and every floor in floors.joined { is_in_range(site, count, floor) }
}

// This many of the tallest step that a site may have would reach this floor.
spec fn is_in_range(site: Site, count: Int, floor: Length?) -> Bool {
  if floor is some(height) { height * site.rows.size <= count * max_length }
}

spec fn follows(site: Site, row: Int, ahead: Layer, layer: Layer) -> Bool {
  require 0 <= row < site.rows.size

  every runs, floors in layer.by_runs { are_lowest(site, row, ahead, runs, floors) }
}

spec fn are_lowest(site: Site, row: Int, ahead: Layer, runs: Size, floors: Floors) -> Bool {
  require 0 <= row < site.rows.size

  is_lowest(site, row, ahead, Budget { runs, joins: none }, floors.alone)
    and every at, floor in floors.joined {
      is_lowest(site, row, ahead, Budget { runs, joins: at }, floor)
    }
}

// No move gives this row a lower floor, and unless it's none, some move gives this one.
spec fn is_lowest(site: Site, row: Int, ahead: Layer, budget: Budget, floor: Length?) -> Bool {
  opaque

  require 0 <= row < site.rows.size

  beats_every_move(site, row, ahead, budget, floor)
    and (floor is none or any move: Move { gives(site, row, ahead, budget, move, floor) })
}

spec fn beats_every_move(
  site: Site,
  row: Int,
  ahead: Layer,
  budget: Budget,
  floor: Length?,
) -> Bool {
  require 0 <= row < site.rows.size

  every move: Move {
    if is_move(site, row, budget, move) {
      is_budget(site, ahead, move.ahead)
        and is_no_higher(floor, reached(site, row, ahead.lowest(move.ahead), move.step))
    }
  }
}

spec fn gives(
  site: Site,
  row: Int,
  ahead: Layer,
  budget: Budget,
  move: Move,
  floor: Length?,
) -> Bool {
  require 0 <= row < site.rows.size

  is_move(site, row, budget, move)
    and is_budget(site, ahead, move.ahead)
    and is_same(floor, reached(site, row, ahead.lowest(move.ahead), move.step))
}

// It's the lowest clear floor that any of the row's steps reaches from `below`.
spec fn is_lowest_from(site: Site, row: Int, below: Length?, floor: Length?) -> Bool {
  require 0 <= row < site.rows.size

  steps = available_steps(site, row)
  (every step in steps { is_no_higher(floor, reached(site, row, below, step)) })
    and (floor is none or any step in steps { is_same(floor, reached(site, row, below, step)) })
}

// It's the lowest clear floor that any step reaches from rows that may end with that step.
spec fn is_lowest_new_run(site: Site, row: Int, ahead: Floors, floor: Length?) -> Bool {
  require 0 <= row < site.rows.size, ahead.joined.size == site.steps.size

  (every at, step in site.steps {
    is_no_higher(floor, reached(site, row, ahead.joined[at], step))
  })
    and (floor is none
      or any at, step in site.steps { is_same(floor, reached(site, row, ahead.joined[at], step)) })
}

spec fn is_budget(site: Site, layer: Layer, budget: Budget) -> Bool {
  budget.runs < layer.by_runs.size
    and layer.by_runs[budget.runs].joined.size == site.steps.size
    and if budget.joins is some(at) { at < site.steps.size }
}

spec fn is_move(site: Site, row: Int, budget: Budget, move: Move) -> Bool {
  require 0 <= row < site.rows.size

  if not is_in_a_run(site, row) {
    return move.ahead == budget and available_steps(site, row).has(move.step)
  }

  move.ahead.joins is some(at)
    and at < site.steps.size
    and site.steps[at] == move.step
    and (move.ahead == budget or move.ahead.runs + 1 == budget.runs)
}

spec fn reached(site: Site, row: Int, below: Length?, step: Length) -> Int? {
  require 0 <= row < site.rows.size

  if below is some(floor) and is_clear_behind(site, row, floor, step) { floor + step } else { none }
}

spec fn is_same(floor: Length?, other: Int?) -> Bool {
  if floor is some(height) { other is some(rival) and height == rival } else { other is none }
}

spec fn is_no_higher(floor: Length?, other: Int?) -> Bool {
  if other is some(rival) { floor is some(height) and height <= rival }
}

spec fn is_within(site: Site, front: [Length], budget: Budget) -> Bool {
  require front.size <= site.rows.size

  steps = run_steps(site, front)
  steps.size <= budget.runs
    or (steps.size == budget.runs + 1
      and budget.joins is some(at)
      and at < site.steps.size
      and steps[budget.runs] == site.steps[at])
}

proof fn outside_is_lowest(site: Site, row: Int, ahead: Layer, budget: Budget, floor: Length?) {
  require 0 <= row < site.rows.size, not is_in_a_run(site, row), is_budget(site, ahead, budget)
  require is_lowest_from(site, row, ahead.lowest(budget), floor)
  claim is_lowest(site, row, ahead, budget, floor)

  prove beats_every_move(site, row, ahead, budget, floor)

  below = ahead.lowest(budget)
  if available_steps(site, row).first_where(step => is_same(floor, reached(site, row, below, step)))
      is some(step) {
    is_lowest_by(site, row, ahead, budget, Move { step, ahead: budget }, floor)
  }
}

proof fn alone_is_lowest(site: Site, row: Int, ahead: Layer, runs: Size, floor: Length?) {
  require 0 <= row < site.rows.size, is_in_a_run(site, row)
  require is_sound(site, row, ahead), runs < ahead.by_runs.size
  require if runs > 0 {
    is_lowest_new_run(site, row, ahead.by_runs[runs - 1], floor)
  } else {
    floor is none
  }

  spec budget = Budget { runs, joins: none }
  claim is_lowest(site, row, ahead, budget, floor)

  prove beats_every_move(site, row, ahead, budget, floor)
  if floor is not none {
    prove every at, step in site.steps {
      if is_same(floor, reached(site, row, ahead.by_runs[runs - 1].joined[at], step)) {
        is_lowest(site, row, ahead, budget, floor)
      }
    } by {
      is_lowest_by(
        site,
        row,
        ahead,
        budget,
        Move { step, ahead: Budget { runs: runs - 1, joins: at } },
        floor,
      )
    }
  }
}

proof fn joined_is_lowest(
  site: Site,
  row: Int,
  ahead: Layer,
  runs: Size,
  at: Size,
  alone: Length?,
  floor: Length?,
) {
  require 0 <= row < site.rows.size, is_in_a_run(site, row), at < site.steps.size
  require is_sound(site, row, ahead), runs < ahead.by_runs.size
  require is_lowest(site, row, ahead, Budget { runs, joins: none }, alone)

  spec joining = reached(site, row, ahead.by_runs[runs].joined[at], site.steps[at])

  require is_no_higher(floor, joining), if alone is some(height) { is_no_higher(floor, height) }
  require floor == alone or is_same(floor, joining)

  spec budget = Budget { runs, joins: at }
  claim is_lowest(site, row, ahead, budget, floor)

  prove every move: Move {
    is_move(site, row, budget, move)
      == (move == Move { step: site.steps[at], ahead: budget }
        or is_move(site, row, Budget { runs, joins: none }, move))
  }

  prove beats_every_move(site, row, ahead, Budget { runs, joins: none }, alone)
  prove beats_every_move(site, row, ahead, budget, floor)
  if is_same(floor, joining) {
    is_lowest_by(site, row, ahead, budget, Move { step: site.steps[at], ahead: budget }, floor)
  } else {
    prove every move: Move {
      if gives(site, row, ahead, Budget { runs, joins: none }, move, floor) {
        is_lowest(site, row, ahead, budget, floor)
      }
    } by {
      is_lowest_by(site, row, ahead, budget, move, floor)
    }
  }
}

// Names the move that gives the floor.
proof fn is_lowest_by(
  site: Site,
  row: Int,
  ahead: Layer,
  budget: Budget,
  move: Move,
  floor: Length?,
) {
  require 0 <= row < site.rows.size, beats_every_move(site, row, ahead, budget, floor)
  require gives(site, row, ahead, budget, move, floor)
  claim is_lowest(site, row, ahead, budget, floor)
}

// A move from `budget` to `ahead` takes this row from one layer's floor to the next one's.
spec fn is_traced(search: Search, row: Int, ahead: Budget, budget: Budget, floor: Length) -> Bool {
  require 0 <= row < search.site.rows.size

  site = search.site
  is_budget(site, search.layers[row], ahead)
    and is_budget(site, search.layers[row + 1], budget)
    and search.layers[row + 1].lowest(budget) == floor
    and search.layers[row].lowest(ahead) is some(below)
    and below <= floor
    and is_move(site, row, budget, Move { step: floor - below, ahead })
    and is_clear_behind(site, row, below, floor - below)
}

proof fn traced_front_is_allowed(search: Search, floors: [Length], budgets: [Budget], count: Int) {
  require 0 <= count <= floors.size <= search.site.rows.size, budgets.size == floors.size + 1
  require every row in 0..floors.size {
    is_traced(search, row, budgets[row], budgets[row + 1], floors[row])
  }

  claim is_clear_front(search.site, floors[..count])
  claim is_within(search.site, floors[..count], budgets[count])

  if count > 0 {
    row = count - 1
    traced_front_is_allowed(search, floors, budgets, row)
  }
}

// Every clear front that's within a budget ends at least as high as that budget's lowest floor.
proof fn no_front_is_lower(search: Search, front: [Length], budget: Budget) {
  require is_clear_front(search.site, front), is_within(search.site, front, budget)
  require is_budget(search.site, search.layers[front.size], budget)
  claim is_no_higher(search.layers[front.size].lowest(budget), floor_before(front, front.size))
  decreases front.size

  if front.size > 0 {
    site = search.site
    row = front.size - 1
    move = last_move(site, front, budget)
    prove is_lowest(site, row, search.layers[row], budget, search.layers[row + 1].lowest(budget))
    no_front_is_lower(search, front[..row], move.ahead)
    if search.layers[row].lowest(move.ahead) is some(below) {
      stays_clear_if_lower(site, row, floor_before(front, row), below, move.step)
    }
  }
}

// The move that a front makes at its last row.
spec fn last_move(site: Site, front: [Length], budget: Budget) -> Move {
  opaque

  require front.size > 0, is_clear_front(site, front), is_within(site, front, budget)
  require if budget.joins is some(at) { at < site.steps.size }
  claim result.step == front[front.size - 1] - floor_before(front, front.size - 1)
  claim is_move(site, front.size - 1, budget, result)
  claim is_within(site, front[..front.size - 1], result.ahead)

  row = front.size - 1
  prove is_good_step(site, row, floor_before(front, row), front[row])
  step: Length = front[row] - floor_before(front, row)
  if not is_in_a_run(site, row) or (budget.joins is some(at) and site.steps[at] == step) {
    return Move { step, ahead: budget }
  }

  Move { step, ahead: Budget { runs: budget.runs - 1, joins: site.steps.find(step) } }
}

proof fn no_front_is_better(search: Search, limit: Size, front: [Length]) {
  require limit <= search.max_runs, is_allowed_front(search.site, limit, front)
  require if front.size == search.site.rows.size {
    search.layers[front.size].by_runs[limit].alone == front[front.size - 1]
  } else {
    search.layers[front.size + 1].by_runs[limit].alone is none
  }

  claim is_best_front(search.site, limit, front)

  site = search.site
  prove every other: List<Length> {
    if is_allowed_front(site, limit, other) {
      other.size <= front.size
        and if other.size == site.rows.size { front[other.size - 1] <= other[other.size - 1] }
    }
  } by {
    count = min(other.size, front.size + 1)
    runs.fewer_rows_have_no_more_runs(site, other, count)
    no_front_is_lower(search, other[..count], Budget { runs: limit, joins: none })
  }
}
