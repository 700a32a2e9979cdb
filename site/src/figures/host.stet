// Whoever has the pebble.
import shading { Vec2, saturate, smoothstep, vec2 }
import ../rules/mark { Mark }
import ./child
import ./figure { Figure }
import ./pose { Pose }
import ./ridges
import ./species { Species }

pub type Host = animal(Species) | child

pub fn Host.silhouette(self, pose: Pose) -> List<Mark> {
  match self {
    :animal(kind) => Figure(kind.anatomy(), pose).silhouette()
    :child => child.silhouette(pose)
  }
}

// Where the pebble is held. In an animal, `depth` runs from 0 at the mouth to 1 in the belly.
pub fn Host.hold(self, pose: Pose, depth: F32) -> Vec2 {
  :animal(kind) = self else return child.hand(pose) + vec2(0.6, -1.8) * pose.lift
  body = Figure(kind.anatomy(), pose)
  gullet = ridges.slice(body.spine, 1 - depth * 0.45).at
  body.mouth.mix(gullet, saturate(depth * 8)).mix(body.belly, smoothstep(0.6, 1, depth))
}
