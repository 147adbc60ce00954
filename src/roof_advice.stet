// What --roof-height adds to the report. roof.stet works out the heights.
import ./geometry { Length }
import ./meaning { is_true_roof_advice }
import ./roof { lowest_clear_roof, lowest_roof }
import ./stand { Stand }

pub fn roof_advice(stand: Stand) -> Text {
  claim is_true_roof_advice(stand, result)

  (some(edge), some(lowest)) =
    (stand.site.roof, lowest_roof(stand)) else return "No row is under a roof.\n"

  advice = if edge.height >= lowest { "can be as low as" } else { "has to be raised to" }
  headroom = headroom_note(lowest, stand.floors[stand.floors.size - 1])
  as_printed = "For this stand, the roof {advice} {lowest} mm.\n{headroom}"
  if stand.is_clear() { return as_printed }

  match lowest_clear_roof(stand) {
    some(roof) => "For a clear stand, the roof has to be raised to {roof.height} mm.\n"
      + headroom_note(roof.height, roof.back_floor)
    none => as_printed + "No roof height clears every row, so don't build to this one.\n"
  }
}

// The profile doesn't say how tall people are, so one height stands for everyone.
const standing_room = 2000

fn headroom_note(roof_height: Int, back_floor: Length) -> Text {
  if roof_height >= back_floor + standing_room { return "" }
  "That leaves only {roof_height - back_floor} mm above the back row's floor.\n"
}
