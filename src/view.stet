// Checks what one row of a finished stand can see, however its heights were chosen.
import ./definitions/room { Line }
import ./definitions/visibility {
  clears_floor_edges, clears_railings, clears_rows, has_clear_view, hits_roof, sees,
  stays_above_stand, stays_under_roof,
}
import ./geometry { Length, Point, SightLine, touchline }
import ./site { Site }

// Each number is an index into the site's rows or railings.
pub type Obstacle = heads(Size) | railing(Size) | floor_edge(Size) | roof_edge | roof_at_eyes

// A line misses the obstacle by `spare` mm, beyond any required clearance. It's blocked if that's
// negative. The report shows one for each line, as its "limit" and "Spare".
pub data Gap { obstacle: Obstacle, spare: Int }

// The tightest gap of each kind on one line, or none if the line passes nothing of that kind.
pub data Sight { heads: Gap?, railing: Gap?, floor_edge: Gap?, roof_edge: Gap?, roof_at_eyes: Gap? }

pub data View { touchline: Sight, high_ball: Sight }

pub fn blocks(gap: Gap?) -> Bool { gap is some(found) and found.spare < 0 }

pub fn Sight.is_clear(self) -> Bool {
  not (blocks(@heads)
    or blocks(@railing)
    or blocks(@floor_edge)
    or blocks(@roof_edge)
    or blocks(@roof_at_eyes))
}

pub fn View.is_clear(self) -> Bool { @touchline.is_clear() and @high_ball.is_clear() }

pub fn Sight.gaps(self) -> List<Gap> {
  [@heads, @railing, @floor_edge, @roof_edge, @roof_at_eyes].filter_map(gap => gap)
}

pub fn Sight.tightest(self) -> Gap? {
  claim result == @heads
    or result == @railing
    or result == @floor_edge
    or result == @roof_edge
    or result == @roof_at_eyes
  claim is_no_looser(result, @heads)
    and is_no_looser(result, @railing)
    and is_no_looser(result, @floor_edge)
    and is_no_looser(result, @roof_edge)
    and is_no_looser(result, @roof_at_eyes)

  @gaps().min_by(gap => gap.spare)
}

// The roof is level and the line is straight, so they're closest at the edge or at the eyes.
pub fn Sight.tightest_at_roof(self) -> Gap? {
  [@roof_edge, @roof_at_eyes].filter_map(gap => gap).min_by(gap => gap.spare)
}

spec fn is_no_looser(gap: Gap?, other: Gap?) -> Bool {
  if other is some(rival) { gap is some(found) and found.spare <= rival.spare }
}

// The tightest of a sight's gaps is the tightest of all the obstacles on its line.
pub proof fn finds_tightest(line: Line, sight: Sight) {
  require line.is_described_by(sight)
  claim line.is_tightest(sight.tightest())

  gap = sight.tightest()
  prove every obstacle: Obstacle { line.allows_for(obstacle, gap) } by {
    match obstacle {
      :heads(_) => prove line.allows_for(obstacle, sight.heads)
      :railing(_) => prove line.allows_for(obstacle, sight.railing)
      :floor_edge(_) => prove line.allows_for(obstacle, sight.floor_edge)
      :roof_edge => prove line.allows_for(obstacle, sight.roof_edge)
      :roof_at_eyes => prove line.allows_for(obstacle, sight.roof_at_eyes)
    }
  }
}

pub fn view_from(site: Site, floors: [Length], row: Int) -> View {
  require 0 <= row < floors.size, floors.size == site.rows.size
  claim result.is_clear() == has_clear_view(site, floors, row)
  claim result.high_ball.is_clear() == sees(site, floors, row, site.high_ball)
  claim Line { site, floors, row, target: touchline }.is_described_by(result.touchline)
  claim Line { site, floors, row, target: site.high_ball }.is_described_by(result.high_ball)

  // However the line is worked out, nobody sees the touchline without sitting higher than everyone
  // in front.
  claim if result.is_clear() {
    every ahead in 0..row { floors[row] > floors[ahead] + site.clearance }
  }

  // Nor does anybody see through the stand itself.
  claim if result.is_clear() {
    stays_above_stand(site, floors, row, touchline)
      and stays_above_stand(site, floors, row, site.high_ball)
  }

  // Nor through the roof.
  claim if result.is_clear() {
    stays_under_roof(site, floors, row, touchline, 0)
      and stays_under_roof(site, floors, row, site.high_ball, 0)
  }

  View {
    touchline: look_at(site, floors, row, touchline),
    high_ball: look_at(site, floors, row, site.high_ball),
  }
}

fn look_at(site: Site, floors: [Length], row: Int, target: Point) -> Sight {
  require 0 <= row < floors.size, floors.size == site.rows.size, target.distance <= 0
  claim blocks(result.heads) == not clears_rows(site, floors, row, target)
  claim blocks(result.railing) == not clears_railings(site, floors, row, target)
  claim blocks(result.floor_edge) == not clears_floor_edges(site, floors, row, target)
  claim (blocks(result.roof_edge) or blocks(result.roof_at_eyes))
    == hits_roof(site, floors, row, target)
  claim Line { site, floors, row, target }.is_described_by(result)
  claim if result.is_clear() { stays_under_roof(site, floors, row, target, 0) }

  line = SightLine { eye: site.eye(floors, row), target }
  proof measures_real_gaps(Line { site, floors, row, target }, line)
  roof = roof_reaching(site, line.eye)
  Sight {
    heads: tightest_row(site, floors, row, line),
    railing: tightest_railing(site, floors, line),
    floor_edge: tightest_floor_edge(site, floors, row, line),
    roof_edge: roof.map(edge => Gap { obstacle: :roof_edge, spare: line.room_under(edge) }),
    roof_at_eyes: roof.map(edge => Gap {
      obstacle: :roof_at_eyes,
      spare: edge.height - line.eye.height,
    }),
  }
}

// The code's way of measuring gives each obstacle's real gap.
proof fn measures_real_gaps(real: Line, line: SightLine) {
  require line.eye == real.site.eye(real.floors, real.row), line.target == real.target
  claim every ahead in 0..real.row {
    line.room_over(real.site.over_heads(real.floors, ahead)) == real.spare(:heads(ahead))
  }

  claim every at, railing in real.site.railings {
    if real.passes(:railing(at)) {
      line.room_over(railing.top(real.floors)) == real.spare(:railing(at))
    }
  }

  claim every under in 0..real.row + 1 {
    if real.passes(:floor_edge(under)) {
      line.room_over(real.site.floor_edge(real.floors, under)) == real.spare(:floor_edge(under))
    }
  }

  claim if real.site.roof is some(edge) and real.passes(:roof_edge) {
    line.room_under(edge) == real.spare(:roof_edge)
      and edge.height - line.eye.height == real.spare(:roof_at_eyes)
  }
}

fn tightest_row(site: Site, floors: [Length], row: Int, line: SightLine) -> Gap? {
  require 0 <= row < floors.size, floors.size == site.rows.size
  claim every ahead in 0..row {
    result is some(gap) and gap.spare <= line.room_over(site.over_heads(floors, ahead))
  }

  claim if result is some(gap) {
    gap.obstacle is :heads(ahead)
      and ahead < row
      and gap.spare == line.room_over(site.over_heads(floors, ahead))
  }

  var tightest: Gap? = none
  for ahead in 0..row {
    spare = line.room_over(site.over_heads(floors, ahead))
    tightest = tighter(tightest, Gap { obstacle: :heads(ahead), spare })
  }

  tightest
}

fn tightest_railing(site: Site, floors: [Length], line: SightLine) -> Gap? {
  require floors.size == site.rows.size
  claim every railing in site.railings {
    if railing.distance < line.eye.distance {
      result is some(gap) and gap.spare <= line.room_over(railing.top(floors))
    }
  }

  claim if result is some(gap) {
    gap.obstacle is :railing(at)
      and at < site.railings.size
      and site.railings[at].distance < line.eye.distance
      and gap.spare == line.room_over(site.railings[at].top(floors))
  }

  var tightest: Gap? = none
  for at in 0..site.railings.size {
    if railing_gap(site, floors, line, at) is some(gap) { tightest = tighter(tightest, gap) }
  }

  tightest
}

// It's none unless the railing is between the eye and the pitch.
fn railing_gap(site: Site, floors: [Length], line: SightLine, at: Size) -> Gap? {
  require floors.size == site.rows.size, at < site.railings.size

  railing = site.railings[at]
  if railing.distance >= line.eye.distance { return none }
  Gap { obstacle: :railing(at), spare: line.room_over(railing.top(floors)) }
}

// A row has to see over its own floor too. One that's level with the pitch has no edge.
fn tightest_floor_edge(site: Site, floors: [Length], row: Int, line: SightLine) -> Gap? {
  require 0 <= row < floors.size, floors.size == site.rows.size
  claim every under in 0..row + 1 {
    if floors[under] > 0 {
      result is some(gap) and gap.spare <= line.room_over(site.floor_edge(floors, under))
    }
  }

  claim if result is some(gap) {
    gap.obstacle is :floor_edge(under)
      and under <= row
      and floors[under] > 0
      and gap.spare == line.room_over(site.floor_edge(floors, under))
  }

  var tightest: Gap? = none
  for under in 0..row + 1 {
    if floors[under] == 0 { continue }
    spare = line.room_over(site.floor_edge(floors, under))
    tightest = tighter(tightest, Gap { obstacle: :floor_edge(under), spare })
  }

  tightest
}

// What blocks this row's line to `target`: the worst heads, every railing in the profile's order,
// the worst floor edge, and the roof's edge. The roof at the eyes is the same for both of a row's
// lines, so it's left out.
pub fn blocking_gaps(
  site: Site,
  floors: [Length],
  row: Int,
  target: Point,
  sight: Sight,
) -> List<Gap> {
  proved require 0 <= row < floors.size and floors.size == site.rows.size and target.distance <= 0

  spec real = Line { site, floors, row, target }
  proved require real.is_described_by(sight)
  claim every gap in result { real.measures(gap) and gap.spare < 0 }
  claim every at in 0..site.railings.size {
    if real.passes(:railing(at)) and real.spare(:railing(at)) < 0 {
      any gap in result { gap.obstacle == :railing(at) }
    }
  }

  var gaps = List<Gap>()
  add_if_blocked(edit gaps, sight.heads)

  // A Sight has only the tightest railing, so the others have to be measured again. That can be
  // skipped if the line clears the tightest, since it then clears them all.
  if blocks(sight.railing) {
    line = SightLine { eye: site.eye(floors, row), target }
    proof measures_real_gaps(real, line)
    for at in 0..site.railings.size {
      add_if_blocked(edit gaps, railing_gap(site, floors, line, at))
    }
  }

  add_if_blocked(edit gaps, sight.floor_edge)
  add_if_blocked(edit gaps, sight.roof_edge)
  gaps
}

fn add_if_blocked(edit gaps: List<Gap>, gap: Gap?) {
  if gap is some(found) and blocks(found) { gaps.push(found) }
}

// The roof's edge, if the roof reaches as far forward as this eye.
fn roof_reaching(site: Site, eye: Point) -> Point? {
  edge = try site.roof
  if edge.distance <= eye.distance { edge } else { none }
}

// On a tie this takes `next`, so that the nearer of two rows is the one that's named.
fn tighter(so_far: Gap?, next: Gap) -> Gap {
  if so_far is some(gap) and gap.spare < next.spare { gap } else { next }
}
