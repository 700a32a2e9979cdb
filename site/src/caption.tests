test "the Allosaurus coughs up the stone in its own age" {
  set_time_limit(2m)
  var world = World(1)
  while Caption(world).title != "Out it comes" {
    if not world.choices().is_empty() { world.choose(:allosaurus) }
    world.advance(0.5)
  }

  expect Caption(world).detail.starts_with("150 million years ago")
}
