// What --roof-height adds to the report. roof.stet works out the heights.
import ./definitions/true_report { is_true_roof_advice }
import ./geometry { Length }
import ./roof { ClearRoof, lowest_clear_roof, lowest_roof }
import ./stand { Stand }

pub fn roof_advice(stand: Stand) -> Text {
  claim is_true_roof_advice(stand, result)
  claim never panics

  (some(edge), some(lowest)) =
    (stand.site.roof, lowest_roof(stand)) else return "No row is under a roof.\n"

  if stand.is_clear() { return for_this_stand(stand, edge.height, lowest) }

  match lowest_clear_roof(stand) {
    some(roof) => for_a_clear_stand(roof)
    none => for_this_stand(stand, edge.height, lowest)
      + "No roof height clears every row, so don't build to this one.\n"
  }
}

fn for_this_stand(stand: Stand, given_height: Int, lowest: Int) -> Text {
  advice = if given_height >= lowest { "can be as low as" } else { "has to be raised to" }
  headroom = headroom_note(lowest, stand.floors[stand.floors.size - 1])
  "For this stand, the roof {advice} {lowest} mm.\n{headroom}"
}

fn for_a_clear_stand(roof: ClearRoof) -> Text {
  "For a clear stand, the roof has to be raised to {roof.height} mm.\n"
    + headroom_note(roof.height, roof.back_floor)
}

// The profile doesn't say how tall people are, so one height stands for everyone.
const standing_room = 2000

fn headroom_note(roof_height: Int, back_floor: Length) -> Text {
  if roof_height >= back_floor + standing_room { return "" }
  "That leaves only {roof_height - back_floor} mm above the back row's floor.\n"
}
