// A fish, which faces right and is about 16 units long.
import shading { vec2 }
import ../art/shapes
import ../art/sketch { Sketch }
import ../rules/mark { Mark, Style }
import ./anatomy { knot, part }
import ./pose { Placement }

// It's laid in dark, and gets its color from the bright vein. `flex` bends its tail down.
pub fn paint(edit scene: Sketch, place: Placement, flex: F32, nearness: F32) {
  shape = [
    part(knot(-5, -flex, 0.7), knot(1.5, 0, 4.4), knot(7, 0, 0.9)),
    part(knot(-4.6, -flex, 0.8), knot(-7, 1.4 - flex, 1.4), knot(-9, 3.2 - flex * 1.5, 0.1)),
    part(knot(-4.6, -flex, 0.8), knot(-6.6, -1.6 - flex, 1.4), knot(-8.4, -3.2 - flex * 1.5, 0.1)),
    part(knot(2, 1.8, 1.2), knot(0.6, 3.4, 1), knot(-1.4, 4.4, 0.1)),
    part(knot(2, -1.8, 1), knot(1, -3.2, 0.8), knot(-0.4, -4, 0.1)),
  ]
  (dark, bright) = (Style { tone: 0.9, nearness }, Style { tone: 0.42, shade: 0.2, nearness })
  scene.add_animal(:figure, place.marks(shape.map(mark => Mark { ..mark, style: dark })))
  inlays = shape[..3].map(mark => Mark {
    ..mark,
    to: mark.point(0.93),
    radii: mark.radii * 0.78,
    style: bright,
  })

  scene.add_animal(:accent, place.marks(inlays))

  line = Style { tone: 1, nearness: nearness + 0.001 }
  gill = shapes.sweep(vec2(3.2, -1.7), vec2(3.2, 1.7), -0.2, 0.2, line)
  scene.add_animal(:figure, place.marks([shapes.dab(vec2(5.2, -0.3), 0.55, line), gill]))
}
