fn size_shown(world: World) -> F32 {
  seen = sighting(world)
  F32(pebble.radius(pebble.mean_jag, seen.left)) * seen.scale
}

test "from the first picture to the last, the stone never grows, with or without the whole mural" {
  set_time_limit(5m)
  var world = World(each(1, 2))
  var size = size_shown(world)
  while world.story.act != :ended {
    world.advance(0.25)
    for shows_whole_mural in [false, true, false] {
      world.shows_whole_mural = shows_whole_mural
      expect size_shown(world) <= size
      size = size_shown(world)
    }
  }
}

test "a look back shows the stone at the size that it had at that age" (
  seconds: u8,
  place: u8,
  shows_whole_mural: Bool,
) {
  set_time_limit(5m)
  var world = World(1)
  var history: List<(Int, F32)> = [(0, size_shown(world))]
  for _ in 0..seconds {
    world.advance(1)
    history.push((world.worn(), size_shown(world)))
  }

  world.slide_to(world.goal() * F32(place) / 256)
  world.shows_whole_mural = shows_whole_mural
  world.advance(1)
  for (worn, size) in history {
    if worn <= world.worn() { expect size_shown(world) <= size }
    if worn >= world.worn() { expect size_shown(world) >= size }
  }
}

// How far the stone reaches from the middle of the window. The brass rim covers all from 0.95 on.
fn reach(world: World) -> F32 {
  seen = sighting(world)
  var farthest: F32 = 0
  for k, jag in world.story.mural.pebble.jags {
    corner = direction(F32(k) * pi / 9) / vec2(1, 1.16) * F32(pebble.radius(jag, seen.left))
    farthest = max(farthest, (seen.at + corner.rotate(direction(seen.angle)) * seen.scale).length())
  }

  farthest
}

test "the whole young stone stays in the window all through the first life" {
  var world = World(1)
  while world.story.act != :parting {
    world.advance(0.1)
    expect reach(world) < 0.95
  }
}

test "any stone fits in the window, shaken or not, and in either view" (
  seed: Int,
  seconds: u8,
  is_shaken: Bool,
) {
  set_time_limit(5m)
  var world = World(seed)
  for _ in 0..=Int(seconds) * 4 {
    if is_shaken { world.shake() }
    world.advance(0.25)
    expect reach(world) < 0.95
  }

  world.shows_whole_mural = true
  expect reach(world) < 0.95
}
