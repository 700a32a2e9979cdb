// The scenes that end a life with the pebble.
import shading { Vec2, direction, vec2 }
import ../art/shapes
import ../art/sketch { Sketch }
import ../rules/mark { Style }
import ../scenery/land { Planting }
import ../scenery/sky
import ../scenery/water

const regrowth = Planting { plant: :fern, count: 12, level: 42, height: 9, tone: 0.7, nearness: -5 }

// The ground is shown cut open, with bed upon bed of silt over the bones, and ferns on top.
pub fn burial(edit scene: Sketch) {
  for bed in 0..7 {
    top = land.skyline(edit scene, 42 + F32(bed) * 8.6, 4.5, 8)
    nearness: F32 = if bed == 6 { 2 } else { F32(bed) * 0.5 - 4.5 }
    land.slope(
      edit scene,
      if bed % 3 == 1 { :air } else { :earth },
      top,
      26,
      0.36 + F32(bed) * 0.045,
      nearness,
    )
  }

  land.boulders(edit scene, 26, 96, 1.8, 3)
  land.boulders(edit scene, 14, 54, 1, -1)
  land.grow(edit scene, regrowth)
  land.grow(edit scene, Planting { ..regrowth, plant: :tree_fern, count: 4, height: 22 })
  sky.wash(edit scene, :air, 0.55, 0)
  sky.sun(edit scene, vec2(108, 36), 11)
  sky.flock(edit scene, vec2(66, 12), 3, 4)
}

pub fn cough(edit scene: Sketch, mouth: Vec2) {
  land.mountains(edit scene, 60)
  water.calm(edit scene, 66, 0.55, -3)
  land.slope(edit scene, :earth, land.skyline(edit scene, 82, 4, 7), 44, 0.36, -2)
  land.grow(edit scene, Planting {
    ..regrowth,
    plant: :conifer,
    count: 22,
    level: 67,
    height: 14,
    tone: 0.5,
  })

  land.boulders(edit scene, 18, 94, 2.4, 1)
  land.undergrowth(edit scene, :horsetail, 6)
  sky.fair(edit scene, vec2(44, 20), 8)
  for k in 0..9 {
    outward = direction(F32(k) * 0.17 - 0.7)
    (from, to) = (mouth + outward * scene.between(4, 7), mouth + outward * scene.between(12, 22))
    scene.add(:accent, shapes.sweep(from, to, 0.05, 0.55, Style { nearness: 1 }))
  }
}
