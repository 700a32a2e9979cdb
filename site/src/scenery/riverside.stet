// The trees and banks whose shadows fall on the wall between lives. These marks are never painted,
// and a tone here is how dark the shadow is.
import ../art/sketch { Sketch }
import ../rules/mark { Mark }
import ./land { Planting }

pub const far_bank: F32 = 71
pub const near_bank: F32 = 83

const far_row = Planting {
  plant: :conifer,
  count: 26,
  level: 69,
  height: 17,
  tone: 0.24,
  nearness: -5,
  from: -50,
  to: 245,
}

const near_row = Planting {
  ..far_row,
  plant: :fern,
  count: 18,
  level: 103,
  height: 15,
  tone: 0.95,
  nearness: 3,
}

pub fn marks(seed: Int, scene: Int) -> List<Mark> {
  var stage = Sketch(seed, scene)
  rows = [
    far_row,
    far_row.of_kind(:tree_fern, 7, 24),
    Planting { ..far_row.of_kind(:monkey_puzzle, 7, 48), tone: 0.17 },
    near_row,
    Planting { ..near_row.of_kind(:horsetail, 4, 15), level: 88, from: 136 },
    Planting { ..near_row.of_kind(:tree_fern, 2, 104), from: 155 },
    Planting { ..near_row.of_kind(:tree_fern, 1, 110), from: -30, to: -14 },
  ]
  for row in rows { land.grow(edit stage, row) }
  land.boulders(edit stage, 12, 90, 1.6, 0)
  stage.planned.map(plan => plan.mark)
}
