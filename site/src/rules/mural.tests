import shading { vec2, vec3 }

fn daub(edit mural: Mural, count: Int) {
  mark = Mark { from: vec2(0, 0), via: vec2(1, 0), to: vec2(2, 0), radii: vec3(1, 1, 1) }
  for _ in 0..count { mural.paint(mark, Knock { time: 0, at: vec2(0, 0) }) }
}

test "the first life is ochre, and then the band wears through to green" {
  var mural = Mural(1)
  daub(edit mural, 3201)
  expect mural.strokes[0].pigment == :ochre
  expect mural.strokes.find_where(stroke => stroke.pigment == :malachite) == 3200
}

test "the paint runs out when only the core is left" {
  var mural = Mural(1)
  daub(edit mural, 17_000)
  expect mural.strokes.size == 16_800 and mural.pebble.left() == 0
}

test "each scene keeps the strokes that were made while it was open" {
  var mural = Mural(1)
  daub(edit mural, 3)
  mural.finish_scene()
  mural.finish_scene()
  daub(edit mural, 5)
  expect [0, 1, 2, 3].map(scene => mural.strokes_of(scene).size) == [3, 0, 5, 0]
}
