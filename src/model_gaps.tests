// A slow, plain model of the room that a line has at each thing that it passes. It shares neither
// code nor definitions with the program or its proofs.
import ./geometry { Length }
import ./model { Spot, height_at, model_eye, model_front }
import ./profile { Profile }

pub table Kind | rank_in_a_tie: Int {
  heads        | 1
  railing      | 2
  floor_edge   | 3
  roof_edge    | 4
  roof_at_eyes | 5
}

pub data ModelGap {
  kind: Kind,
  index: Int = 0,  // of its row, or its place among the profile's railings
  name: Text,
  spare: Int,
  is_ahead: Bool,  // whether it's in front of the row, so that raising the row helps
}

// Rows are listed from the front, and railings in the profile's order.
pub fn model_gaps(given: Profile, floors: [Length], row: Int, target: Spot) -> List<ModelGap> {
  eye = model_eye(given, floors, row)
  var gaps = List<ModelGap>()
  for index in 0..row {
    other_eye = model_eye(given, floors, index)
    spare = height_at(other_eye.distance, eye, target).down - other_eye.height - given.clearance
    name = "heads in row {index + 1}"
    gaps.push(ModelGap { kind: :heads, index, name, spare, is_ahead: true })
  }

  for index, railing in given.railings {
    number = railing.row else 0  // The ground counts as row 0.
    if number > row + 1 { continue }
    distance = railing.distance else model_front(given, number - 1)
    top = railing.height + if number > 0 { floors[number - 1] } else { 0 }
    spare = height_at(distance, eye, target).down - top
    name = railing.name
    gaps.push(ModelGap { kind: :railing, index, name, spare, is_ahead: number <= row })
  }

  for index in 0..=row {
    if floors[index] == 0 { continue }
    spare = height_at(model_front(given, index), eye, target).down - floors[index]
    name = "floor edge of row {index + 1}"
    gaps.push(ModelGap { kind: :floor_edge, index, name, spare, is_ahead: index < row })
  }

  if given.roof is some(edge) and edge.distance <= eye.distance {
    at_edge = edge.height - height_at(edge.distance, eye, target).up
    at_eyes = edge.height - eye.height
    gaps += [
      ModelGap { kind: :roof_edge, name: "roof edge", spare: at_edge, is_ahead: false },
      ModelGap { kind: :roof_at_eyes, name: "roof at the eyes", spare: at_eyes, is_ahead: false },
    ]
  }

  gaps
}

// Within a kind, a tie goes to the row that's nearer the eye, or the railing that's listed later.
pub fn model_tightest(gaps: [ModelGap]) -> ModelGap? {
  gaps.min_by(gap => (gap.spare, gap.kind.rank_in_a_tie, -gap.index))
}
