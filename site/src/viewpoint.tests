test "the stone is whole at the start of the wall, and only wears from there to the present" {
  var story = Story(1)
  for _ in 0..each(1, 41, 55, 125) * 60 { story.step(1.0 / 60.0) }
  ages = List.filled_by(65, k => worn_at(story, staging.focus(story) * F32(k) / 64))
  expect ages.first() == 0 and ages == ages.sorted()
  expect ages[64] <= story.mural.pebble.worn
  if story.act == :painting { expect ages[64] == story.mural.pebble.worn }
}

test "nobody can slide off either end of the wall" {
  var eye = Viewpoint {}
  eye.slide_to(-50, 400)
  expect eye.goal == 0
  eye.slide_to(900, 400)
  expect eye.goal is none
}
