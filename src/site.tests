import ./samples { fence, rail, terrace }

test "each row starts where the last one ends" {
  site = Site(Profile { ..terrace(), row_depths: [800, 1200], eye_from_back: 150 })
  expect site.rows
    == [Row { front: 4000, eye: 4650, back: 4800 }, Row { front: 4800, eye: 5850, back: 6000 }]
  expect site.high_ball == Point { distance: -15_000, height: 11_200 }
}

test "a railing stands on the ground, or on its row's front edge" {
  site = Site(Profile { ..terrace(), railings: [rail(3, 800), fence(4000, 900)] })
  expect site.railings == [
    Railing { name: "rail", distance: 6000, height: 800, row: 2 },
    Railing { name: "fence", distance: 4000, height: 900, row: none },
  ]
}

fn site_with(railing: profile.Railing) -> Site {
  Site(Profile { ..terrace(), railings: [railing] })
}

test "a railing with no clear place is refused" {
  expect site_with(rail(each(Int.min_value(), 0, 4), 800)) fails :railing_on_missing_row("rail")
  expect site_with(fence(4001, 900)) fails :railing_under_stand("fence")
  expect site_with(profile.Railing { ..rail(1, 800), distance: 10 }) fails :railing_needs_one_place(
    "rail"
  )
  expect site_with(profile.Railing { ..rail(1, 800), row: none }) fails :railing_needs_one_place(
    "rail"
  )
}

test "an eye has to be inside its row" {
  expect Site(Profile {
    ..terrace(),
    row_depths: [151, 150],
    eye_from_back: 150,
  }) fails :eye_outside_row(2)
}

test "a stand may reach the largest length, but not pass it" {
  expect Site(Profile { ..terrace(), front: max_length - 3000 }) succeeds
  expect Site(Profile { ..terrace(), front: max_length - 2999 }) fails :too_deep
  expect Site(Profile { ..terrace(), steps: [333_333_333] }) succeeds
  expect Site(Profile { ..terrace(), steps: [333_333_334] }) fails :too_tall
  expect Site(Profile { ..terrace(), front_steps: [333_333_334] }) fails :too_tall
}
