// How a kind of dinosaur is built. Each faces right, and stands with the origin under its belly.
import shading { Vec3, vec3 }
import ../art/shapes
import ../rules/mark { Mark, Style }

// The wall's y runs down, but it's easier to measure an animal upward.
pub fn knot(x: F32, height: F32, radius: F32) -> Vec3 { vec3(x, -height, radius) }

pub fn part(from: Vec3, via: Vec3, to: Vec3) -> Mark { shapes.through(from, via, to, Style {}) }

pub type LimbKind = pillar | drumstick | arm

pub data Limb { kind: LimbKind, top: Vec3, has_thumb_spike: Bool = false }

// What grows along the back.
pub type Ridge = smooth | scutes | plates | sail | neck_spines | armor | plumes

// A head is measured from the end of the neck. The first mark of `skull` ends at the mouth.
pub data Head {
  skull: List<Mark>,
  jaw: Mark,
  eye: Vec3,
  horns: List<Mark> = [],
  frills: List<Mark> = [],
  has_fangs: Bool = false,
}

// The spine runs from the tip of the tail to the head. To reach the ground, the body tips forward
// about the hips by the angle `tip`.
pub data Anatomy {
  tail: List<Vec3>,
  hips: Vec3,
  belly: Vec3,
  shoulders: Vec3,
  neck: List<Vec3>,
  head: Head,
  hind: Limb,
  fore: Limb,
  tip: F32,
  ridge: Ridge = :smooth,
}
