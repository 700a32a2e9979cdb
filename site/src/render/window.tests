fn size_shown(world: World) -> F32 {
  seen = sighting(world)
  F32(pebble.radius(pebble.mean_jag, seen.left)) * seen.scale
}

test "from the first picture to the last, the stone never grows, with or without the whole mural" {
  set_time_limit(5m)
  var world = World(each(1, 2))
  var size = size_shown(world)
  while world.story.act != :ended {
    world.advance(0.25)
    for shows_all in [false, true, false] {
      world.shows_all = shows_all
      expect size_shown(world) <= size
      size = size_shown(world)
    }
  }
}

test "a look back shows the stone at the size that it had at that age" (
  seconds: u8,
  place: u8,
  shows_all: Bool,
) {
  set_time_limit(5m)
  var world = World(1)
  var history: List<(Int, F32)> = [(0, size_shown(world))]
  for _ in 0..seconds {
    world.advance(1)
    history.push((world.worn(), size_shown(world)))
  }

  world.slide_to(world.goal() * F32(place) / 256)
  world.shows_all = shows_all
  world.advance(1)
  for (worn, size) in history {
    if worn <= world.worn() { expect size_shown(world) <= size }
    if worn >= world.worn() { expect size_shown(world) >= size }
  }
}
