import random
import ./geometry { Length, PositiveLength, max_length }
import ./model { Spot, height_at, model_ball, model_eye, model_is_clear, model_touchline }
import ./profile { HighBall, Profile, RoofEdge }
import ./samples { Scale, fence, low_roof_profile, rail, steep_profile, terrace, varied_profile }
import ./section { Cell, Section }
import ./site { Site }

// The picture above the ground, without its key.
fn picture(given: Profile) -> Text { draw(Stand.lowest(Site(given))).cut('^').0 }

test "each eye shows its row's verdict, and the first blocked row's lines are drawn" {
  given = Profile { ..terrace(), roof: RoofEdge { distance: 0, height: 4000 } }
  expect picture(given).count("o") == 1 and picture(given).count("X") == 2
  expect draw(Stand.lowest(Site(given))).contains("sight lines of row 2")
}

test "an open terrace is drawn with no roof" {
  expect picture(terrace()).count("o") == 3 and not picture(terrace()).contains("=")
}

test "a blocked row shows even when clear ones share its cell" {
  far_roof = RoofEdge { distance: max_length, height: 0 }
  drawn = picture(Profile { ..terrace(), railings: [fence(1000, 250)], roof: far_roof })
  expect drawn.count("X") == 1 and drawn.count("o") == 0
}

test "the picture fits a terminal, however extreme the profile" {
  front: PositiveLength = each(1, max_length - 3)
  eye_height: PositiveLength = each(1, max_length)
  step: Length = each(0, max_length / 3)
  railing: Length = each(0, max_length)
  drawn = picture(Profile {
    front,
    row_depths: [1, 1, 1],
    eye_height,
    clearance: max_length,
    front_steps: [step],
    steps: [step],
    railings: [fence(1, railing), rail(3, railing)],
    roof: RoofEdge { distance: each(0, max_length), height: each(0, max_length) },
    high_ball: HighBall { into_pitch: each(0, max_length), height: each(0, max_length) },
  })

  expect drawn.lines().size <= max_lines + sky_lines
  expect drawn.lines().all(line => line.size <= max_columns)
}

// The fence blocks rows 1 to 3, but not row 4. Row 1 is level with the pitch.
test "a stand behind a fence" {
  given = Profile {
    front: 3000,
    row_depths: [800, 800, 800, 800],
    eye_height: 1200,
    clearance: 90,
    steps: [600],
    railings: [fence(1500, 700)],
    roof: none,
    high_ball: HighBall { into_pitch: 20_000, height: 10_000 },
  }

  expect draw(Stand.lowest(Site(given))) == """
                                                                               o


    .....
         .....                                                       X
              ......
                    .....
                         .....
                              ......                        X        ###########
                                    .....                            ###########
                                         ......                      ###########
                                               ...X         ####################
                                          ......            ####################
                                    ......                  ####################
                      |      .......                        ####################
                      |......                     ##############################
                 .....|                           ##############################
          .......     |                           ##############################
    ......            |                           ##############################
    ^---------------------------------------------------------------------------

    ^ touchline   # stand   | railing   = roof, from its edge
    o clear eye   X blocked eye   . sight lines of row 1
    Each character is 82 mm wide and 164 mm tall.

    """
}

// Draws stands of every shape and size, and passes `check` each one's profile, floors and section.
fn for_each_section(seed: u64, check: fn(Profile, [Length], Section)) {
  var rng = random.new(seed)
  for scale in Scale.all {
    for _ in 0..3 {
      profiles = [
        varied_profile(edit rng, scale),
        steep_profile(edit rng, scale),
        low_roof_profile(edit rng, scale),
        Profile { ..varied_profile(edit rng, scale), front_steps: [0] },
      ]

      for given in profiles {
        stand = Stand.lowest(Site(given))
        check(given, stand.floors, Section.read(draw(stand)))
      }
    }
  }
}

test "each eye is drawn where it is, with its own row's verdict" (seed: u64) {
  for_each_section(seed, (given, floors, drawn) => {
    var clear = Set<Cell>(), blocked = Set<Cell>()
    for row in 0..floors.size {
      cell = drawn.cell_at(model_eye(given, floors, row))
      if model_is_clear(given, floors, row) { clear.add(cell) } else { blocked.add(cell) }
    }

    expect drawn.cells_marked('X') == blocked
    expect drawn.cells_marked('o') == clear.difference(blocked)
  })
}

test "both dotted lines are those of the row that the key names" (seed: u64) {
  for_each_section(seed, (given, floors, drawn) => {
    eye = model_eye(given, floors, drawn.named_row)
    var on_a_line = Set<Cell>()
    for target in [model_touchline, model_ball(given)] {
      for column in 0..drawn.cell_at(eye).column {
        // The line's height in the middle of the column may be rounded to either millimetre.
        middle = column * drawn.cell_width + drawn.cell_width / 2
        height = height_at(middle, eye, target)
        low = drawn.cell_at(Spot { distance: middle, height: height.down })
        high = drawn.cell_at(Spot { distance: middle, height: height.up })
        on_a_line.extend([low, high])

        // It may go behind something or out of the picture, but it has no gaps.
        expect drawn.mark(low) != ' ' or drawn.mark(high) != ' ' or high.line >= drawn.lines.size
      }
    }

    expect drawn.cells_marked('.').difference(on_a_line) == Set<Cell>()
  })
}

// The cells from `front` to `back` that have some of what's above `bottom` and below `top`.
fn cells_covered(drawn: Section, front: Int, back: Int, bottom: Int, top: Int) -> List<Cell> {
  var cells = List<Cell>()
  for line in 0..max_lines {
    overlap = min(top, (line + 1) * drawn.cell_height) - max(bottom, line * drawn.cell_height)
    if overlap <= 0 { continue }
    for column in front / drawn.cell_width..=back / drawn.cell_width {
      cells.push(Cell { column, line })
    }
  }

  cells
}

// Only the cells in `built` have this mark, and each of them has it or one that's drawn over it.
fn expect_drawn_as(drawn: Section, mark: Char, built: [Cell], drawn_over: Str) {
  expect drawn.cells_marked(mark).difference(Set.of(built)) == Set<Cell>()
  for cell in built {
    expect drawn.mark(cell) == mark or drawn_over.char_list().has(drawn.mark(cell))
  }
}

test "the floors, railings and roof are drawn where they'll be built, and nowhere else" (
  seed: u64,
) {
  for_each_section(seed, (given, floors, drawn) => {
    edges = List.filled_by(floors.size + 1, row => given.front + given.row_depths[..row].sum())
    var stand = List<Cell>(), railings = List<Cell>(), roof = List<Cell>()
    for row, floor in floors {
      stand += cells_covered(drawn, edges[row], edges[row + 1], 0, floor)
    }

    for railing in given.railings {
      (distance, base): (Int, Int) = match railing.row {
        some(number) => (edges[number - 1], floors[number - 1])
        none => (railing.distance else panic("it's on the ground"), 0)
      }

      railings += cells_covered(drawn, distance, distance, base, base + railing.height)
    }

    if given.roof is some(edge) {
      back = max(edge.distance, edges[floors.size])
      roof = cells_covered(drawn, edge.distance, back, edge.height, edge.height + 1)
    }

    expect_drawn_as(drawn, '#', stand, drawn_over: "|=oX")
    expect_drawn_as(drawn, '|', railings, drawn_over: "=oX")
    expect_drawn_as(drawn, '=', roof, drawn_over: "oX")
  })
}
