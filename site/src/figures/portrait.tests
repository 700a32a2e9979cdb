import ./outlines
import ./pose { Pose }
import ./species { Species }

test "a young or distant animal is in one piece, and lacks only the fine parts of its portrait" {
  (kind, place) = (each(Species.all), Placement { at: Vec2.zero(), scale: 0.13 })
  var scene = Sketch(1, 0)
  block_in(edit scene, Figure(kind.anatomy(), Pose {}), Sitting { place })
  small = scene.planned.map(plan => plan.mark)
  expect outlines.first_lost(outlines.portrait_of(kind, Pose {}), small, place) == none
  expect outlines.is_one_piece(small)
}
