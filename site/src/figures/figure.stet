// A dinosaur in a pose. Its shadow, its portrait and its bones are all made from these marks.
import math { pi }
import shading { Vec2, Vec3, direction, mix, saturate, sin, vec2 }
import ../art/shapes
import ../rules/mark { Mark, Style }
import ./anatomy { Anatomy, Head }
import ./limbs
import ./pose { Placement, Pose }
import ./ridges

// How far the nose points down when the animal is feeding.
const feeding_pitch: F32 = 0.75

// How far the back slopes when the animal is right up on its hind legs.
const rearing_angle: F32 = 0.8

// The most that a fine part measures, from the back of its root to its tip, on a full-sized animal.
const fine_part_size: F32 = 3.6

pub data Figure {
  spine: List<Mark>,
  head: List<Mark>,
  near_limbs: List<Mark>,
  far_limbs: List<Mark>,
  thumbs: List<Mark>,
  horns: List<Mark>,
  frills: List<Mark>,
  crests: List<Mark>,
  eye: Vec3,
  mouth: Vec2,
  belly: Vec2,
}

pub fn Figure.new(body: Anatomy, pose: Pose) -> Figure {
  neck = posed_neck(body, pose)
  trunk = [body.hips, body.belly, body.shoulders].map(knot => carried(body, pose, knot))
  spine = shapes.chain(posed_tail(body, pose) + trunk + neck, Style {})
  alert = 0.12 - pose.lift * 0.65 + pose.bow * 1.2
  pitch = mix(alert, feeding_pitch, pose.stoop * (1 - pose.crouch))
  skull = Placement { at: neck[neck.size - 1].xy(), angle: pitch - pose.gape * 0.15 }
  jaw = Placement { ..skull, angle: pitch + pose.gape * 0.4 }
  (near_limbs, far_limbs) = (side(body, pose, pose.stride), side(body, pose, pose.stride + pi))
  Figure {
    head: skull.marks(body.head.skull) + [jaw.mark(body.head.jaw)],
    thumbs: limbs.thumb(body.fore, near_limbs, pose) + limbs.thumb(body.fore, far_limbs, pose),
    horns: skull.marks(body.head.horns + fangs(body.head)) + ridges.horns(body.ridge, spine),
    frills: skull.marks(body.head.frills),
    crests: ridges.crests(body.ridge, spine, pose.bow),
    eye: Vec3.of(skull.point(body.head.eye.xy()), body.head.eye.z),
    mouth: skull.point(body.head.skull[0].to),
    belly: trunk[1].xy(),
    spine,
    near_limbs,
    far_limbs,
  }
}

pub fn Figure.silhouette(self) -> List<Mark> {
  @spine + @head + @near_limbs + @far_limbs + @thumbs + @horns + @frills + @crests
}

// Whether a mark is as small as a tooth or a little spine, which a small animal goes without.
pub fn is_fine_part(mark: Mark) -> Bool { mark.length() + mark.radii.x <= fine_part_size }

// Where a knot goes as the body tips forward or rears, sinks or leaps, and bobs with each step.
fn carried(body: Anatomy, pose: Pose, knot: Vec3) -> Vec3 {
  upright: F32 = if body.fore.kind == :arm { pose.lift * 0.2 - pose.lunge * 0.15 } else { 0 }
  rearing = upright + pose.rear * rearing_angle
  tip = direction(body.tip * pose.stoop * (1 - pose.crouch) - rearing)
  sunk = pose.crouch * (-body.belly.y - body.belly.z) - sin(pose.stride).powi(2) * 0.6
  sprung = pose.leap * limbs.leap_height + body.hips.y * (pose.run + pose.lunge.abs()) * 0.07
  Vec3.of(body.hips.xy() + (knot - body.hips).xy().rotate(tip) + vec2(0, sunk - sprung), knot.z)
}

fn posed_tail(body: Anatomy, pose: Pose) -> List<Vec3> {
  // A rearing animal holds its tail clear of the ground.
  lashed = lashed_tail(body, pose.swing + pose.rear * 0.7)
  List.filled_by(body.tail.size, k => {
    (knot, moved) = (body.tail[k], carried(body, pose, lashed[k]))
    reach = body.hips.x - knot.x
    wave = (sin(pose.sway - reach * 0.07) + sin(reach * 0.07)) * reach * 0.045
    droop = (pose.stoop * body.tip + pose.crouch * 0.6) * reach * reach * 0.008
    Vec3 { ..moved, y: min(moved.y + wave + droop, -knot.z) }
  })
}

// Each bone of the tail turns a little further than the last, so that it curls and doesn't stretch.
fn lashed_tail(body: Anatomy, swing: F32) -> List<Vec3> {
  var at = body.hips.xy(), tail = List<Vec3>()
  for k, knot in reverse body.tail {
    bone = (knot - (body.tail.get(k + 1) else body.hips)).xy()
    at += bone.rotate(direction(swing * (body.hips.x - knot.x) * 0.024))
    tail.insert(0, Vec3.of(at, knot.z))
  }

  tail
}

// Each bone of the neck turns from where it rests toward the angle that brings the mouth to the
// ground.
fn posed_neck(body: Anatomy, pose: Pose) -> List<Vec3> {
  bones = List.filled_by(
    body.neck.size,
    k => (body.neck[k] - (body.neck.get(k - 1) else body.shoulders)).xy(),
  )
  var at = carried(body, pose, body.shoulders).xy(), neck = List<Vec3>()
  snout = body.head.skull[0]
  drop = -at.y - snout.to.rotate(direction(feeding_pitch)).y - snout.radii.z
  down = (drop / bones.sum(bone => bone.length())).clamp(-1, 0.9).asin()
  for k, bone in bones {
    raised = bone.y.atan2(bone.x) - pose.lift * 0.22 - max(pose.rear, -pose.lunge) * 0.4
    arched = mix(-0.5, 1.45, F32(k) / F32(bones.size - 1))
    held = mix(mix(raised, -0.1, saturate(pose.lunge) * 0.7), arched, pose.bow)
    at += direction(mix(held, down, pose.stoop)) * bone.length()
    neck.push(Vec3.of(at, body.neck[k].z))
  }

  neck
}

fn side(body: Anatomy, pose: Pose, stride: F32) -> List<Mark> {
  limbs.hind(body.hind, carried(body, pose, body.hind.top).xy(), pose, stride + pi)
    + limbs.fore(body.fore, carried(body, pose, body.fore.top).xy(), pose, stride)
}

fn fangs(head: Head) -> List<Mark> {
  List.filled_by(if head.has_fangs { 5 } else { 0 }, k => {
    t = 1 - F32(k) * 0.12
    root = head.skull[0].point(t) + vec2(0, head.skull[0].radius(t) - 0.2)
    shapes.line(root, root + vec2(-0.2, 1.5), 0.45, 0.08, Style {})
  })
}
