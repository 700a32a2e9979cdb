// A living thing on the wall. It's only a shadow, since it hasn't yet been paid for.
import math { tau }
import shading { Vec2, mix, round, sin, smoothstep }
import ../figures/host { Host }
import ../figures/pose { Placement, Pose }
import ../rules/mark { Mark }

// How far an actor at full size goes in two steps.
pub const stride_length: F32 = 26

// `presence` is how dark the shadow is, from 0 to 1.
pub data Actor { host: Host, place: Placement, pose: Pose = Pose {}, presence: F32 = 1 }

pub fn Actor.silhouette(self) -> List<Mark> { @place.marks(@host.silhouette(@pose)) }

// How far a place is from the shadow's outline. It's negative inside.
pub fn Actor.distance_to(self, at: Vec2) -> F32 {
  along = List.filled_by(9, k => F32(k) / 8)
  @silhouette()
      .flat_map(mark => along.map(t => (mark.point(t) - at).length() - mark.radius(t)))
      .min()
    else panic("every host has a shape")
}

pub fn Actor.hold(self, depth: F32) -> Vec2 { @place.point(@host.hold(@pose, depth)) }

pub fn Actor.faded(self, remaining: F32) -> Actor {
  Actor { ..self, presence: @presence * remaining }
}

// A walk is a whole number of strides, so that it ends in the very pose that's asked for.
pub fn Actor.walking(self, goal: Actor, progress: F32) -> Actor {
  (gone, way) = (smoothstep(0, 0.92, progress), goal.place.at - @place.at)
  strides = max(round(way.length() / stride_length), 1) * tau
  var pose = @pose * smoothstep(0.25, 0, progress) + goal.pose * smoothstep(0.7, 1, progress)
  pose.stride = (@pose.stride.floor_mod(tau) - strides) * (1 - gone)
  pose.sway += sin(gone * strides) * 0.5

  // To go back, it flips over as a shadow puppet does, and flips again when it arrives.
  turned = smoothstep(0, 0.1, progress) * smoothstep(0.95, 0.85, progress)
  place = Placement {
    at: @place.at + way * gone,
    scale: mix(@place.scale, goal.place.scale, gone),
    facing: if way.x < -8 { 1 - 2 * turned } else { 1 },
  }

  Actor { host: @host, place, pose, presence: mix(@presence, goal.presence, gone) }
}
