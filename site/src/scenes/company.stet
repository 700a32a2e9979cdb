// The others of the host's kind: its herd, its eggs and its young.
import shading { Vec2, vec2 }
import ../art/shapes
import ../art/sketch { Sketch }
import ../figures/anatomy { Anatomy }
import ../figures/figure { Figure }
import ../figures/portrait { Sitting }
import ../figures/pose { Placement, Pose }
import ../rules/mark { Mark, Style }

// A paler animal in the distance.
pub fn afar(edit scene: Sketch, body: Anatomy, place: Placement, stoop: F32 = 0) {
  animal = Figure(body, Pose { stride: scene.within(0.6), sway: scene.within(3), stoop })
  portrait.block_in(edit scene, animal, Sitting { place, tone: 0.56, nearness: -3 + place.scale })
}

pub fn youngster(edit scene: Sketch, body: Anatomy, place: Placement) {
  animal = Figure(body, Pose { stride: scene.within(1), lift: scene.between(0, 0.8), gape: 0.5 })
  sitting = Sitting { place, tone: 0.86, nearness: 2.5 }
  portrait.block_in(edit scene, animal, sitting)
  portrait.eye(edit scene, animal, sitting)
}

pub fn nest(edit scene: Sketch, at: Vec2, scale: F32, nearness: F32) {
  place = Placement { at, scale }
  hollow = Style { tone: 0.72, nearness }
  scene.add(:earth, place.mark(shapes.sweep(vec2(-12, 0), vec2(12, 0), 0.03, 3.4, hollow)))
  shell = Style { tone: 0, shade: -0.22, nearness }
  for x in [F32(-5), 5, 0] {
    egg = shapes.line(vec2(x, -1.6), vec2(x * 1.15, -4.2), 2.8, 2.1, shell)
    scene.add(:earth, place.mark(Mark { ..egg, radii: egg.radii + 0.3, style: hollow }))
    scene.add(:earth, place.mark(egg))
  }

  for k in 0..6 {
    side = F32(k % 2 * 2 - 1)
    (from, to) = (vec2(side * -5, 1.5 + scene.within(1)), vec2(side * 14, -2 + scene.within(2.5)))
    lining = Style { brush: :comb, tone: scene.between(0.65, 1), nearness: nearness + 0.01 }
    scene.add(:leaf, place.mark(shapes.sweep(from, to, side * -0.2, 1.7, lining)))
  }
}
