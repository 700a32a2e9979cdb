// Helpers for the tests that compare one picture of an animal with another.
import shading { Vec2, vec2 }
import ../art/sketch { Sketch }
import ../rules/mark { Mark, Style }
import ./figure { Figure }
import ./portrait { Sitting }
import ./pose { Placement, Pose }
import ./species { Species }

// A mark, apart from how it's painted.
pub fn unstyled(mark: Mark) -> Mark { Mark { ..mark, style: Style {} } }

pub data Disc { at: Vec2, radius: F32 }

// The area that a mark covers, as a row of discs. A flat brush hangs below its curve.
pub fn discs_along(mark: Mark, steps: Int) -> List<Disc> {
  List.filled_by(steps + 1, k => {
    (at, radius) = (mark.point(F32(k) / F32(steps)), mark.radius(F32(k) / F32(steps)))
    Disc { at: if mark.style.brush == :flat { at + vec2(0, radius) } else { at }, radius }
  })
}

pub fn discs(marks: [Mark]) -> List<Disc> { marks.flat_map(mark => discs_along(mark, 10)) }

// How far the disc reaches outside a shape, at most.
pub fn Disc.overhang(self, shape: [Disc]) -> F32 {
  shape.map(other => (other.at - @at).length() + @radius - other.radius).min()
    else panic("no shape")
}

pub fn Disc.touches(self, shape: [Disc]) -> Bool {
  shape.any(other => (other.at - @at).length() < @radius + other.radius)
}

pub fn is_one_piece(marks: [Mark]) -> Bool {
  var loose = marks.map(mark => discs([mark]))
  var reached: List<List<Disc>> = [loose.remove(0)]
  while reached.pop() is some(piece) {
    for k in reverse 0..loose.size {
      if loose[k].any(disc => disc.touches(piece)) { reached.push(loose.remove(k)) }
    }
  }

  loose.is_empty()
}

// All that's painted for an animal's finished portrait, at full size.
pub fn portrait_of(kind: Species, pose: Pose) -> List<Mark> {
  var scene = Sketch(1, 0)
  sitting = Sitting { place: Placement { at: Vec2.zero() } }
  portrait.paint(edit scene, Figure(kind.anatomy(), pose), sitting)
  scene.planned.map(plan => plan.mark)
}

// The first part of a portrait that a small copy lacks. It may leave out teeth and small spines,
// which are under 2.5 units thick and stand out by less than 3.
pub fn first_lost(whole: [Mark], small: [Mark], place: Placement) -> Disc? {
  shown = discs(small)
  discs(place.marks(whole)).first_where(disc => {
    allowed: F32 = if disc.radius * 2 < 2.5 * place.scale { 3 } else { 0.5 }
    disc.overhang(shown) > allowed * place.scale
  })
}

// The marks that nobody could see, since they're wholly above, below or before their scene.
pub fn off_the_wall(marks: [Mark]) -> List<Mark> {
  marks.filter(mark => discs([mark]).all(disc => {
    disc.at.y + disc.radius <= 0
      or disc.at.y - disc.radius >= sketch.height
      or disc.at.x + disc.radius <= 0
  }))
}
