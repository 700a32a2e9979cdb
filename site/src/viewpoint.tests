test "the stone is whole at the start of the wall, and only wears from there to the present" {
  var story = Story(1)
  for _ in 0..each(1, 41, 55, 125) * 60 { story.step(1.0 / 60.0) }
  ages = List.filled_by(65, k => worn_at(story, staging.focus(story) * F32(k) / 64))
  expect ages.first() == 0 and ages == ages.sorted()
  expect ages[64] == story.mural.pebble.worn
}

test "at any moment of the story, the wall has every age up to the present, with no jump" {
  set_time_limit(5m)
  var story = Story(1)
  while story.act != :ended {
    for _ in 0..60 { story.step(1.0 / 60.0) }
    present = staging.focus(story)
    var age = 0
    for unit in 0..=present.ceil().to_int_clamped() {
      next = worn_at(story, min(F32(unit), present))

      // At the most, a scene's 800 grains are spread over half of its 160 units.
      expect age <= next <= age + 11
      age = next
    }

    expect age == story.mural.pebble.worn
  }
}

test "nobody can slide off either end of the wall" {
  var eye = Viewpoint {}
  eye.slide_to(-50, 400)
  expect eye.goal == 0
  eye.slide_to(900, 400)
  expect eye.goal is none
}
