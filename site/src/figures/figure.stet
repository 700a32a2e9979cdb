// A dinosaur in a pose. Its shadow, its portrait and its bones are all made from these marks.
import math { pi }
import shading { Vec2, Vec3, direction, mix, sin, vec2 }
import ../art/shapes
import ../rules/mark { Mark, Style }
import ./anatomy { Anatomy, Head }
import ./limbs
import ./pose { Placement, Pose }
import ./ridges

// How far the nose points down when the animal is feeding.
const feeding_pitch: F32 = 0.75

pub data Figure {
  spine: List<Mark>,
  head: List<Mark>,
  near_limbs: List<Mark>,
  far_limbs: List<Mark>,
  horns: List<Mark>,
  frills: List<Mark>,
  crests: List<Mark>,
  eye: Vec3,
  mouth: Vec2,
  belly: Vec2,
}

pub fn Figure.new(body: Anatomy, pose: Pose) -> Figure {
  neck = posed_neck(body, pose)
  trunk = [body.hips, body.belly, body.shoulders].map(knot => carried(body, pose, knot))
  spine = shapes.chain(posed_tail(body, pose) + trunk + neck, Style {})
  pitch = mix(0.12 - pose.lift * 0.65, feeding_pitch, pose.stoop * (1 - pose.crouch))
  skull = Placement { at: neck[neck.size - 1].xy(), angle: pitch - pose.gape * 0.15 }
  jaw = Placement { ..skull, angle: pitch + pose.gape * 0.4 }
  Figure {
    head: skull.marks(body.head.skull) + [jaw.mark(body.head.jaw)],
    near_limbs: side(body, pose, pose.stride),
    far_limbs: side(body, pose, pose.stride + pi),
    horns: skull.marks(body.head.horns + fangs(body.head)) + ridges.horns(body.ridge, spine),
    frills: skull.marks(body.head.frills),
    crests: ridges.crests(body.ridge, spine),
    eye: Vec3.of(skull.point(body.head.eye.xy()), body.head.eye.z),
    mouth: skull.point(body.head.skull[0].to),
    belly: trunk[1].xy(),
    spine,
  }
}

pub fn Figure.silhouette(self) -> List<Mark> {
  @spine + @head + @near_limbs + @far_limbs + @horns + @frills + @crests
}

// Where a knot goes as the body tips forward, sinks, and bobs with each step.
fn carried(body: Anatomy, pose: Pose, knot: Vec3) -> Vec3 {
  rearing: F32 = if body.fore.kind == :arm { pose.lift * 0.2 } else { 0 }
  tip = direction(body.tip * pose.stoop * (1 - pose.crouch) - rearing)
  sunk = pose.crouch * (-body.belly.y - body.belly.z) - sin(pose.stride).powi(2) * 0.6
  Vec3.of(body.hips.xy() + (knot - body.hips).xy().rotate(tip) + vec2(0, sunk), knot.z)
}

fn posed_tail(body: Anatomy, pose: Pose) -> List<Vec3> {
  body.tail.map(knot => {
    reach = body.hips.x - knot.x
    moved = carried(body, pose, knot)
    wave = (sin(pose.sway - reach * 0.07) + sin(reach * 0.07)) * reach * 0.045
    droop = (pose.stoop * body.tip + pose.crouch * 0.6) * reach * reach * 0.008
    Vec3 { ..moved, y: min(moved.y + wave + droop, -knot.z) }
  })
}

// Each bone of the neck turns from where it rests toward the angle that brings the mouth to the
// ground.
fn posed_neck(body: Anatomy, pose: Pose) -> List<Vec3> {
  bones = List.filled_by(
    body.neck.size,
    k => (body.neck[k] - (body.neck.get(k - 1) else body.shoulders)).xy(),
  )
  var at = carried(body, pose, body.shoulders).xy(), neck = List<Vec3>()
  snout = body.head.skull[0]
  drop = -at.y - snout.to.rotate(direction(feeding_pitch)).y - snout.radii.z
  down = (drop / bones.sum(bone => bone.length())).clamp(-1, 0.9).asin()
  for k, bone in bones {
    at += direction(mix(bone.y.atan2(bone.x) - pose.lift * 0.22, down, pose.stoop)) * bone.length()
    neck.push(Vec3.of(at, body.neck[k].z))
  }

  neck
}

fn side(body: Anatomy, pose: Pose, stride: F32) -> List<Mark> {
  limbs.marks(body.hind, carried(body, pose, body.hind.top).xy(), stride + pi, 1)
    + limbs.marks(body.fore, carried(body, pose, body.fore.top).xy(), stride, -1)
}

fn fangs(head: Head) -> List<Mark> {
  List.filled_by(if head.has_fangs { 5 } else { 0 }, k => {
    t = 1 - F32(k) * 0.12
    root = head.skull[0].point(t) + vec2(0, head.skull[0].radius(t) - 0.2)
    shapes.line(root, root + vec2(-0.2, 1.5), 0.45, 0.08, Style {})
  })
}
