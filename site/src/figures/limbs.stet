// Legs and arms.
import shading { Vec2, Vec3, cos, direction, saturate, sin, sqrt, vec2, vec3 }
import ../art/shapes { curve, line }
import ../rules/mark { Mark, Style }
import ./anatomy { Limb }
import ./pose { Pose }

// How far a foot swings to each side of its hip.
const half_step: F32 = 8

// How far a leap lifts the whole animal.
pub const leap_height: F32 = 9

// `tilt` turns the sole to face backward, or forward if it's negative.
data Foot { at: Vec2, tilt: F32 }

// For these two, `top` is where the limb now joins the body, and `stride` is its own.
pub fn hind(limb: Limb, top: Vec2, pose: Pose, stride: F32) -> List<Mark> {
  marks(limb, top, stepping(limb, top, pose, stride), stride, 1)
}

pub fn fore(limb: Limb, top: Vec2, pose: Pose, stride: F32) -> List<Mark> {
  step = stepping(limb, top, pose, stride)
  raised = pose.rear * (-1.5 - cos(stride) * 0.25)
  reaching = top + vec2(0, -limb.top.y * 0.85).rotate(direction(raised))
  foot = Foot { at: step.at.mix(reaching, saturate(pose.rear * 4)), tilt: step.tilt + raised }
  marks(limb, top, foot, stride, -1)
}

fn stepping(limb: Limb, top: Vec2, pose: Pose, stride: F32) -> Foot {
  (height, ahead) = (-limb.top.y, cos(stride))
  swing = min(half_step, height * 0.24)
  walked = vec2(top.x + ahead * swing, min(sin(stride), 0) * swing * 0.5)
  kick = max(-ahead, 0) * pose.run
  forward = ahead * pose.run * 0.36 - pose.lunge * 0.24
  upward = kick * 0.34 + max(ahead, 0) * pose.leap * 0.2
  Foot {
    at: walked + vec2(forward, -upward) * height - vec2(0, pose.leap * leap_height),
    tilt: kick,
  }
}

// A knee bends forward if `bend` is 1, and back if it's -1.
fn marks(limb: Limb, top: Vec2, foot: Foot, stride: F32, bend: F32) -> List<Mark> {
  (height, radius) = (-limb.top.y, limb.top.z)
  match limb.kind {
    :pillar => pillar(top, foot, height, radius, bend)
    :drumstick => drumstick(top, foot, height, radius)
    :arm => arm(top, radius, cos(stride) * 0.35)
  }
}

// The spike on a forefoot, which is the last of these marks. It shows only as that's raised.
pub fn thumb(limb: Limb, drawn: [Mark], pose: Pose) -> List<Mark> {
  if not limb.has_thumb_spike or pose.rear <= 0 { return [] }
  forefoot = drawn[drawn.size - 1]
  (root, span) =
    (forefoot.point(0.6), forefoot.heading(1).rotate(direction(-1.3)) * (pose.rear * 9))
  [line(root, root + span, 1.7, 0.2, Style {})]
}

// Where two bones of this length meet, if their other ends are at `top` and `bottom`.
pub fn joint(top: Vec2, bottom: Vec2, bone: F32, bend: F32) -> Vec2 {
  half = (bottom - top) / 2
  top + half - half.normalize_or_zero().perpendicular() * (
    bend * sqrt(max(bone * bone - half.length_squared(), 0))
  )
}

fn pillar(top: Vec2, foot: Foot, height: F32, radius: F32, bend: F32) -> List<Mark> {
  ankle = foot.at - vec2(0, radius * 0.7).rotate(direction(foot.tilt))
  knee = joint(top, ankle, (height - radius * 0.7) * 0.525, bend)
  joints: List<(Vec2, F32)> = [
    (top, 0.95),
    (top.mix(knee, 0.4), 0.9),
    (knee, 0.54),
    (ankle, 0.42),
    (foot.at, 0.56),
  ]
  var leg = shapes.chain(joints.map(((at, girth)) => Vec3.of(at, girth * radius)), Style {})

  // The sole is cut square, where it meets the ground.
  leg[2].joins_next = true
  leg
}

// A leg like a bird's, which walks on its toes.
fn drumstick(top: Vec2, foot: Foot, height: F32, radius: F32) -> List<Mark> {
  ball = foot.at + vec2(1, radius * -0.2)
  toe = ball + vec2(radius * 0.85, radius * 0.2 - 0.3).rotate(direction(foot.tilt * 2.1))
  ankle = ball + vec2(-0.08 * height + (top.x - foot.at.x) * 0.25, -0.22 * height)
  knee = joint(top, ankle, height * 0.43, 1)
  joints: List<(Vec2, F32)> = [
    (top, 0.9),
    (top.mix(knee, 0.45), 1),
    (knee, 0.5),
    (knee.mix(ankle, 0.5), 0.42),
    (ankle, 0.24),
  ]
  shapes.chain(joints.map(((at, girth)) => Vec3.of(at, girth * radius)), Style {}) + [
    line(ankle, ball, radius * 0.24, radius * 0.21, Style {}),
    line(ball, toe, radius * 0.22, 0.3, Style {}),
  ]
}

fn arm(top: Vec2, radius: F32, swing: F32) -> List<Mark> {
  elbow = top + vec2(swing, 2.4) * radius
  wrist = elbow + vec2(2.1, 0.5 - swing) * radius
  claw = wrist + vec2(0.9, 0.1) * radius
  [
    line(top, elbow, radius, radius * 0.55, Style {}),
    line(elbow, wrist, radius * 0.55, radius * 0.36, Style {}),
    curve(wrist, claw, wrist + vec2(0.8, 1.2) * radius, vec3(0.36, 0.3, 0.05) * radius, Style {}),
  ]
}
