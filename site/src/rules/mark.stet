// The shape of a brushstroke. A mark has no color, since only the pebble can give it one.
import shading { Vec2, Vec3, mix }

// A round brush follows its curve, and a flat one hangs below it and fades toward the bottom. A
// wash is thin and streaky, a comb leaves the leaflets of a frond, and a sponge leaves dapples.
pub type Brush = round | flat | wash | comb | sponge

// The curve runs from `from` to `to`, and is pulled toward `via`. `radii` has half of its width at
// each of those three.
pub data Mark {
  from: Vec2,
  via: Vec2,
  to: Vec2,
  radii: Vec3,
  style: Style = Style {},
  // An end that meets another mark is cut square, so that the two make one shape.
  joins_previous: Bool = false,
  joins_next: Bool = false,
}

pub data Style {
  brush: Brush = :round,
  tone: F32 = 0.5,    // This runs from 0 for the thinnest paint to 1 for the thickest.
  shade: F32 = 0,     // This is how much thicker the paint is along the upper edge.
  nearness: F32 = 0,  // Within a scene, the brush goes around whatever is nearer.
}

pub fn Mark.point(self, t: F32) -> Vec2 { @from.mix(@via, t).mix(@via.mix(@to, t), t) }

pub fn Mark.radius(self, t: F32) -> F32 {
  mix(mix(@radii.x, @radii.y, t), mix(@radii.y, @radii.z, t), t)
}

pub fn Mark.heading(self, t: F32) -> Vec2 {
  (@via - @from).mix(@to - @via, t).normalize() else Vec2 { x: 1, y: 0 }
}

// The mean of the chord and the way round by `via` is close enough for a gentle curve.
pub fn Mark.length(self) -> F32 {
  ((@to - @from).length() + (@via - @from).length() + (@to - @via).length()) / 2
}
