import ./profile { Profile }
import ./samples { fence, rail, terrace, terrace_with_roof }

test "nothing is in the way of the front row of an open terrace" {
  open = Sight { heads: none, railing: none, floor_edge: none, roof_edge: none, roof_at_eyes: none }
  expect view_from(Site(terrace()), [0, 360, 737], 0) == View { touchline: open, high_ball: open }
}

test "exactly the clearance is enough, and five sixths of a millimetre less isn't" {
  enough = view_from(Site(terrace()), [0, 360, 737], 1)
  expect enough.is_clear() and enough.touchline.heads == Gap { obstacle: :heads(0), spare: 0 }

  short = view_from(Site(terrace()), [0, 359, 737], 1)
  expect not short.is_clear() and short.touchline.heads == Gap { obstacle: :heads(0), spare: -1 }
}

test "a row can be blocked by one further ahead than the next" {
  view = view_from(Site(terrace()), [0, 0, 400], 2)
  expect view.touchline.heads == Gap { obstacle: :heads(0), spare: -158 }
  expect view.high_ball.is_clear() and not view.is_clear()
}

test "a railing counts for its own row and those behind, but not those in front" {
  site = Site(Profile { ..terrace(), railings: [rail(2, 1000), fence(1000, 100)] })
  floors: List<Length> = [0, 360, 760]
  expect view_from(site, floors, 0).touchline.railing == Gap { obstacle: :railing(1), spare: 140 }
  expect view_from(site, floors, 1).touchline.railing == Gap { obstacle: :railing(0), spare: -60 }
  expect view_from(site, floors, 2).touchline.railing == Gap { obstacle: :railing(0), spare: 40 }
}

test "a line may touch the edge of its own floor, but not pass a fifth of a millimetre below it" {
  touching = view_from(Site(terrace()), [4800, 6200, 7700], 0)
  expect touching.touchline.floor_edge == Gap { obstacle: :floor_edge(0), spare: 0 }
  expect touching.is_clear()

  below = view_from(Site(terrace()), [4801, 6200, 7700], 0)
  expect below.touchline.floor_edge == Gap { obstacle: :floor_edge(0), spare: -1 }
  expect not below.is_clear()
}

test "a tall fence hides the high ball too" {
  view = view_from(Site(Profile { ..terrace(), railings: [fence(4000, 2000)] }), [0, 360, 737], 0)
  expect view.high_ball.railing == Gap { obstacle: :railing(0), spare: -300 }
}

test "the roof blocks a line that's half a millimetre above its edge" {
  expect view_from(Site(terrace_with_roof(3000, 2200)), [0, 360, 737], 0).is_clear()

  view = view_from(Site(terrace_with_roof(2999, 2200)), [0, 360, 737], 0)
  expect view.high_ball.roof_edge == Gap { obstacle: :roof_edge, spare: -1 }
  expect view.touchline.is_clear() and not view.is_clear()
}

test "a roof edge counts from straight above the eye, and can hide the touchline" {
  expect view_from(Site(terrace_with_roof(5001, 1000)), [0, 360, 737], 0).is_clear()
  expect view_from(Site(terrace_with_roof(5000, 1000)), [0, 360, 737], 0).touchline.roof_edge
    == Gap { obstacle: :roof_edge, spare: -200 }
}
