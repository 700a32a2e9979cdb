import shading { vec2 }
import ../art/sketch { Sketch }

test "specks come off only at a touch, and from the place that was touched" {
  var mural = Mural(1), plan = Sketch(1, 0)
  var painter = Painter(plan.fit(0))
  painter.grind(edit mural, 1, none, 1)
  expect mural.strokes.is_empty()
  painter.grind(edit mural, 0, vec2(0.5, 0), 2)
  expect mural.strokes.last()?.knock == Knock { time: 2, at: vec2(0.5, 0) }
}
