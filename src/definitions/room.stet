// How much room a line really has at each obstacle, and which obstacle is the tightest. Only claims
// use these definitions, and they call none of the code that they judge.
import ../geometry { Length, Point }
import ../site { Site }
import ../view { Gap, Obstacle, Sight }
import ./visibility { above, sees, stays_under_roof, top_of }

// One row's line to the touchline or to the high ball.
pub spec data Line { site: Site, floors: List<Length>, row: Int, target: Point }
  where 0 <= row < floors.size and floors.size == site.rows.size and target.distance <= 0

// The obstacle exists, and is between the eye and the pitch.
pub spec fn Line.passes(self, obstacle: Obstacle) -> Bool {
  eye = @site.rows[@row].eye
  match obstacle {
    :heads(ahead) => ahead < @row
    :railing(at) => at < @site.railings.size and @site.railings[at].distance < eye
    :floor_edge(under) => under <= @row and @floors[under] > 0
    :roof_edge | :roof_at_eyes => @site.roof is some(edge) and edge.distance <= eye
  }
}

// The vertical gap beyond any required clearance, times the line's horizontal length.
pub spec fn Line.scaled_gap(self, obstacle: Obstacle) -> Int {
  require @passes(obstacle)

  match obstacle {
    :heads(ahead) =>
      @above(@site.rows[ahead].eye, @floors[ahead] + @site.eye_height + @site.clearance)
    :railing(at) => @above(@site.railings[at].distance, top_of(@site.railings[at], @floors))
    :floor_edge(under) => @above(@site.rows[under].front, @floors[under])
    :roof_edge => if @site.roof is some(edge) { -@above(edge.distance, edge.height) } else { 0 }
    :roof_at_eyes => -@above(@site.rows[@row].eye, @site.roof?.height else 0)
  }
}

pub spec fn Line.above(self, distance: Int, height: Int) -> Int {
  above(@site, @floors, @row, @target, distance, height)
}

// The gap at this obstacle, in whole millimetres.
pub spec fn Line.spare(self, obstacle: Obstacle) -> Int {
  opaque

  require @passes(obstacle)

  // It's never more than the exact gap, and is less than a millimetre short of it.
  claim result * @run() <= @scaled_gap(obstacle) < (result + 1) * @run()

  @scaled_gap(obstacle).floor_div(@run())
}

pub spec fn Line.run(self) -> Int { @site.rows[@row].eye - @target.distance }

// `gap` names an obstacle that the line passes, and gives the real spare there.
pub spec fn Line.measures(self, gap: Gap) -> Bool {
  @passes(gap.obstacle) and gap.spare == @spare(gap.obstacle)
}

// If the line passes this obstacle, `gap` isn't none, and promises no more room than there is.
pub spec fn Line.allows_for(self, obstacle: Obstacle, gap: Gap?) -> Bool {
  if @passes(obstacle) { gap is some(found) and found.spare <= @spare(obstacle) }
}

// The sight has the tightest gap of each kind.
pub spec fn Line.is_described_by(self, sight: Sight) -> Bool {
  (if sight.heads is some(gap) { gap.obstacle is :heads(_) and @measures(gap) })
    and (if sight.railing is some(gap) { gap.obstacle is :railing(_) and @measures(gap) })
    and (if sight.floor_edge is some(gap) { gap.obstacle is :floor_edge(_) and @measures(gap) })
    and (if sight.roof_edge is some(gap) { gap.obstacle is :roof_edge and @measures(gap) })
    and (if sight.roof_at_eyes is some(gap) { gap.obstacle is :roof_at_eyes and @measures(gap) })
    and (every ahead in 0..@row { @allows_for(:heads(ahead), sight.heads) })
    and (every at in 0..@site.railings.size { @allows_for(:railing(at), sight.railing) })
    and (every under in 0..@row + 1 { @allows_for(:floor_edge(under), sight.floor_edge) })
    and @allows_for(:roof_edge, sight.roof_edge)
    and @allows_for(:roof_at_eyes, sight.roof_at_eyes)
}

// Nothing is closer to the line than `gap`, which is none only if the line passes nothing.
pub spec fn Line.is_tightest(self, gap: Gap?) -> Bool {
  (if gap is some(found) { @measures(found) })
    and every obstacle: Obstacle { @allows_for(obstacle, gap) }
}

// While the line is clear, this is the tighter of the roof's two gaps, or none if the line
// doesn't pass under the roof.
pub spec fn Line.is_high_ball_gap(self, gap: Gap?) -> Bool {
  if not sees(@site, @floors, @row, @target) { return @is_tightest(gap) }
  if @passes(:roof_edge) {
    gap is some(found)
      and found.obstacle is :roof_edge | :roof_at_eyes
      and @measures(found)
      and @allows_for(:roof_edge, gap)
      and @allows_for(:roof_at_eyes, gap)
  } else {
    gap is none
  }
}

// Wherever the line is under the roof, it has all the room that `gap` says. If that's none, the
// roof doesn't reach as far forward as the eye.
pub spec fn Line.has_room_under_roof(self, gap: Gap?) -> Bool {
  match gap {
    some(found) => stays_under_roof(@site, @floors, @row, @target, found.spare)
    none => if @site.roof is some(edge) { edge.distance > @site.rows[@row].eye }
  }
}
