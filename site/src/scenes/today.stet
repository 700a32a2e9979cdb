// The last scene, which has all the colors of the pebble's heart.
import shading { Vec2, direction, vec2 }
import ../art/shapes
import ../art/sketch { Sketch }
import ../figures/child
import ../figures/figure { Figure }
import ../figures/host { Host }
import ../figures/pose { Placement, Pose }
import ../figures/species { Species }
import ../rules/mark { Mark, Style }
import ../scenery/land { Planting }
import ../scenery/sky
import ../scenery/water

pub const place = Placement { at: vec2(122, 91), scale: 1.1 }
pub const stance = Pose { lift: 1 }

// The animals that carried the pebble go by overhead, as clouds.
pub fn compose(edit scene: Sketch, carriers: [Species]) {
  child.paint(edit scene, stance, place)
  for life, kind in carriers { remember(edit scene, kind, cloud_of(life)) }

  land.slope(edit scene, :leaf, land.skyline(edit scene, 62, 14, 11), 40, 0.36, -6)
  land.slope(edit scene, :earth, land.skyline(edit scene, 83, 4, 7), 44, 0.3, -2)
  land.footing(edit scene, place.at, 14)
  trees = Planting { plant: :broadleaf, count: 12, level: 66, height: 15, tone: 0.62, nearness: -5 }
  land.grow(edit scene, trees)
  land.grow(edit scene, Planting { ..trees, plant: :fern, level: 106, tone: 0.8, nearness: 3 })
  water.calm(edit scene, 66, 0.7, -3)
  sky.wash(edit scene, :air, 0.5, 0.2)
  sky.sun(edit scene, vec2(146, 17), 7)
  sparkle(edit scene, place.point(Host.child.hold(stance, 0)))
}

// The clouds keep far enough apart that none hides another's head or tail.
fn cloud_of(life: Int) -> Placement {
  at = [vec2(40, 49), vec2(58, 24), vec2(80, 46), vec2(90, 21), vec2(119, 34)][life]
  Placement { at, scale: 0.26, angle: -0.1 }
}

fn remember(edit scene: Sketch, kind: Species, cloud: Placement) {
  sky.cloud(edit scene, cloud.at + vec2(-1, 3), 11)
  style = Style { tone: 0, nearness: -7 }
  for mark in Figure(kind.anatomy(), Pose {}).silhouette() {
    if figure.is_fine_part(mark) { continue }
    scene.add_animal(:leaf, [cloud.mark(Mark { ..mark, radii: mark.radii + 0.3, style })])
  }
}

// The pebble gets one stroke for its own portrait. That's planned as a part of the child who holds
// it, so that it's painted with her, in the red of its core, and no handprint can cover it.
fn sparkle(edit scene: Sketch, at: Vec2) {
  scene.add_animal(:figure, [shapes.dab(at, 0.9, Style { nearness: 1 })])
  for k in 0..7 {
    outward = direction(F32(k) * 0.5 - 2.3)
    tip = at + outward * (7 - F32(k % 2) * 2)
    scene.add(:accent, shapes.sweep(at + outward * 2.4, tip, 0, 0.35, Style { nearness: 1 }))
  }
}
