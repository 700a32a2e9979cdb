import ./outlines
import ./pose { Pose }
import ./skeleton
import ./species { Species }

test "a young or distant animal is in one piece, and lacks only the fine parts of its portrait" {
  (kind, place) = (each(Species.all), Placement { at: Vec2.zero(), scale: 0.13 })
  var scene = Sketch(1, 0)
  block_in(edit scene, Figure(kind.anatomy(), Pose {}), Sitting { place })
  small = scene.planned.map(plan => plan.mark)
  expect outlines.first_lost(outlines.portrait_of(kind, Pose {}), small, place) == none
  expect outlines.is_one_piece(small)
}

test "a portrait or a skeleton keeps every stroke, even if it's put wholly off the wall" {
  animal = Figure(each(Species.all).anatomy(), Pose {})
  var scene = Sketch(1, 0)
  sitting = Sitting { place: Placement { at: shading.vec2(80, -20) } }
  if each(false, true) {
    skeleton.paint(edit scene, animal, sitting)
  } else {
    paint(edit scene, animal, sitting)
  }

  painted = scene.fit(0)
  expect scene.planned.size > 60 and scene.planned.all(plan => painted.has(plan.mark))
}
