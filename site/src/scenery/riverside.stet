// The trees and banks whose shadows fall on the wall between lives. These marks are never painted,
// and a tone here is how dark the shadow is.
import ../art/sketch { Sketch }
import ../rules/mark { Mark }
import ./land { Planting }

pub const far_bank: F32 = 71
pub const near_bank: F32 = 83

const far_row = Planting {
  plant: :conifer,
  count: 26,
  level: 69,
  height: 17,
  tone: 0.24,
  nearness: -5,
  from: -50,
  to: 245,
}

const near_row = Planting {
  ..far_row,
  plant: :fern,
  count: 18,
  level: 103,
  height: 15,
  tone: 0.95,
  nearness: 3,
}

pub fn marks(seed: Int, scene: Int) -> List<Mark> {
  var stage = Sketch(seed, scene)
  land.grow(edit stage, far_row)
  land.grow(edit stage, Planting {
    ..far_row,
    plant: :monkey_puzzle,
    count: 7,
    height: 48,
    tone: 0.17,
  })

  land.grow(edit stage, Planting { ..far_row, plant: :tree_fern, count: 7, height: 24 })
  land.grow(edit stage, near_row)
  land.grow(edit stage, Planting { ..near_row, plant: :horsetail, count: 4, level: 88, from: 136 })
  land.grow(edit stage, Planting {
    ..near_row,
    plant: :tree_fern,
    count: 2,
    height: 104,
    from: 150,
  })

  land.grow(edit stage, Planting {
    ..near_row,
    plant: :tree_fern,
    count: 1,
    height: 110,
    from: -30,
    to: -14,
  })

  land.boulders(edit stage, 12, 90, 1.6, 0)
  stage.planned.map(plan => plan.mark)
}
