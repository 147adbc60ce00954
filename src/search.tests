import random
import ./model_runs { best_front, clear_fronts }
import ./profile { Profile }
import ./samples { any_profile, close_steps_profile, drawn_profiles, terrace }

fn compare_with_model(given: Profile) {
  search = Search(Site(given), 6)
  fronts = clear_fronts(given)
  for limit in 1..=6 {
    expect search.clear_front(limit) == best_front(given, fronts, limit)
  }
}

// Row 2 needs a step of 360. After that row 3 needs 377, and after 377 it needs 379 1/2.
test "with one run, a row may need a taller step for the sake of those behind" {
  search = Search(Site(terrace()), 2)
  expect search.clear_front(1) == [0, 400, 800]
  expect search.clear_front(2) == [0, 360, 737]
}

test "it stops at the first row that the limit can't clear" {
  search = Search(Site(Profile { ..terrace(), steps: [360, 377] }), 2)
  expect search.clear_front(1) == [0, 360]
  expect search.clear_front(2) == [0, 360, 737]
}

test "the best front agrees with a full search where many are clear and some tie" (seed: u64) {
  var rng = random.new(seed)
  for _ in 0..20 { compare_with_model(close_steps_profile(edit rng)) }
}

test "the best front agrees with a full search on profiles of any kind" (seed: u64) {
  for given in drawn_profiles(seed, 15, any_profile) { compare_with_model(given) }
}
