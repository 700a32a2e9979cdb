// Legs and arms.
import shading { Vec2, Vec3, cos, sin, sqrt, vec2, vec3 }
import ../art/shapes { curve, line }
import ../rules/mark { Mark, Style }
import ./anatomy { Limb }

// How far a foot swings to each side of its hip.
pub const half_step: F32 = 8

// `top` is where the limb now joins the body. A knee bends forward if `bend` is 1, and back if
// it's -1.
pub fn marks(limb: Limb, top: Vec2, stride: F32, bend: F32) -> List<Mark> {
  (height, radius) = (-limb.top.y, limb.top.z)
  swing = min(half_step, height * 0.24)
  foot = vec2(top.x + cos(stride) * swing, min(sin(stride), 0) * swing * 0.5)
  match limb.kind {
    :pillar => pillar(top, foot, height, radius, bend)
    :drumstick => drumstick(top, foot, height, radius)
    :arm => arm(top, radius, cos(stride) * 0.35)
  }
}

// Where two bones of this length meet, if their other ends are at `top` and `bottom`.
pub fn joint(top: Vec2, bottom: Vec2, bone: F32, bend: F32) -> Vec2 {
  half = (bottom - top) / 2
  top + half - half.normalize_or_zero().perpendicular() * (
    bend * sqrt(max(bone * bone - half.length_squared(), 0))
  )
}

fn pillar(top: Vec2, foot: Vec2, height: F32, radius: F32, bend: F32) -> List<Mark> {
  ankle = foot - vec2(0, radius * 0.7)
  knee = joint(top, ankle, (height - radius * 0.7) * 0.525, bend)
  joints: List<(Vec2, F32)> = [
    (top, 0.95),
    (top.mix(knee, 0.4), 0.9),
    (knee, 0.54),
    (ankle, 0.42),
    (foot, 0.56),
  ]
  var leg = shapes.chain(joints.map(((at, girth)) => Vec3.of(at, girth * radius)), Style {})

  // The sole is cut square, where it meets the ground.
  leg[2].joins_next = true
  leg
}

// A leg like a bird's, which walks on its toes.
fn drumstick(top: Vec2, foot: Vec2, height: F32, radius: F32) -> List<Mark> {
  ball = foot + vec2(1, radius * -0.2)
  ankle = ball + vec2(-0.08 * height + (top.x - foot.x) * 0.25, -0.22 * height)
  knee = joint(top, ankle, height * 0.43, 1)
  joints: List<(Vec2, F32)> = [
    (top, 0.9),
    (top.mix(knee, 0.45), 1),
    (knee, 0.5),
    (knee.mix(ankle, 0.5), 0.42),
    (ankle, 0.24),
  ]
  shapes.chain(joints.map(((at, girth)) => Vec3.of(at, girth * radius)), Style {}) + [
    line(ankle, ball, radius * 0.24, radius * 0.21, Style {}),
    line(ball, foot + vec2(1 + radius * 0.85, -0.3), radius * 0.22, 0.3, Style {}),
  ]
}

fn arm(top: Vec2, radius: F32, swing: F32) -> List<Mark> {
  elbow = top + vec2(swing, 2.4) * radius
  wrist = elbow + vec2(2.1, 0.5 - swing) * radius
  claw = wrist + vec2(0.9, 0.1) * radius
  [
    line(top, elbow, radius, radius * 0.55, Style {}),
    line(elbow, wrist, radius * 0.55, radius * 0.36, Style {}),
    curve(wrist, claw, wrist + vec2(0.8, 1.2) * radius, vec3(0.36, 0.3, 0.05) * radius, Style {}),
  ]
}
