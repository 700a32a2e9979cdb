// What grows along a back: plates, sails, spikes and feathers.
import math { pi }
import shading { Vec2, Vec3, direction, mix, sin, vec3 }
import ../art/shapes
import ../rules/mark { Mark, Style }
import ./anatomy { Ridge }

// A slice through the body. `up` points from its middle toward the back.
pub data Slice { at: Vec2, up: Vec2, radius: F32 }

// `along` runs from 0 at the tip of the tail to 1 at the head.
pub fn slice(spine: [Mark], along: F32) -> Slice {
  index = (along * F32(spine.size)).to_int_clamped(0, spine.size - 1)
  (mark, t) = (spine[index], along * F32(spine.size) - F32(index))
  Slice { at: mark.point(t), up: mark.heading(t).perpendicular() * -1, radius: mark.radius(t) }
}

// A place on the flank, where 1 is the back and -1 the underside.
pub fn Slice.flank(self, height: F32) -> Vec2 { @at + @up * (@radius * height) }

// A row of growths, which are tallest in its middle. `girth` gives their radii as parts of their
// heights, and `lean` turns them toward the tail.
data Row {
  from: F32,
  to: F32,
  count: Size,
  height: F32,
  girth: Vec3,
  lean: F32 = 0,
  root: F32 = 0.92,
}

fn Row.marks(self, spine: [Mark]) -> List<Mark> {
  List.filled_by(@count, k => {
    t = (F32(k) + 0.5) / F32(@count)
    place = slice(spine, mix(@from, @to, t))
    height = @height * (0.25 + 0.75 * sin(t * pi))
    (base, span) = (place.flank(@root), place.up.rotate(direction(-@lean)) * height)
    shapes.curve(base, base + span * 0.5, base + span, @girth * height, Style {})
  })
}

const spike = vec3(0.1, 0.06, 0.01)
const thorn = vec3(0.42, 0.2, 0.03)

// The showy parts, which stand behind the body. A neck's spines bristle forward as it bows.
pub fn crests(ridge: Ridge, spine: [Mark], bow: F32) -> List<Mark> {
  row = match ridge {
    :smooth => return []
    :armor => return [shapes.line(spine[0].point(0.1), spine[0].from, 3.8, 3.6, Style {})]
    :scutes => Row { from: 0.14, to: 0.86, count: 20, height: 2.4, girth: thorn, lean: 0.3 }
    :plates => Row { from: 0.17, to: 0.92, count: 11, height: 13, girth: vec3(0.14, 0.52, 0.02) }
    :sail => Row { from: 0.36, to: 0.74, count: 13, height: 18, girth: vec3(0.14, 0.15, 0.1) }
    :neck_spines => Row {
      from: 0.62,
      to: 0.98,
      count: 10,
      height: 13,
      girth: spike,
      lean: 0.4 - bow * 0.6,
    }
    :plumes => Row {
      from: 0,
      to: 0.3,
      count: 10,
      height: 9,
      girth: vec3(0.04, 0.22, 0.02),
      lean: 1.05,
    }
  }

  row.marks(spine)
}

// The bony parts, which stand in front of it.
pub fn horns(ridge: Ridge, spine: [Mark]) -> List<Mark> {
  match ridge {
    :smooth | :scutes | :sail | :neck_spines | :plumes => []
    :plates => Row { from: 0, to: 0.12, count: 3, height: 11, girth: spike, lean: 0.5 }.marks(spine)
    :armor => {
      back = Row { from: 0.2, to: 0.95, count: 12, height: 4.6, girth: thorn, lean: 0.3 }
      side = Row { from: 0.42, to: 0.9, count: 6, height: 5, girth: thorn, lean: 1.9, root: 0.1 }
      back.marks(spine) + side.marks(spine)
    }
  }
}
