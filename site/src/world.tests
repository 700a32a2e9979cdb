import ./caption { Caption }

type Move = wait(u8) | slide(u8) | touch(u8) | shake | show_all

test "whatever the viewer does, the stone never grows, and no age is shown that hasn't come" (
  moves: List<Move>,
) {
  set_time_limit(5m)
  var world = World(1)
  for move in moves {
    worn = world.story.mural.pebble.worn
    match move {
      :wait(time) => {
        world.return_to_now()
        world.advance(F32(time) / 6)
      }
      :slide(place) => world.slide_to(F32(place) * 6 - 20)
      :touch(x) => world.touch(shading.vec2(world.gaze() + F32(x) - 128, 56))
      :shake => world.shake()
      :show_all => world.shows_all = true
    }

    world.advance(0.5)
    expect max(worn, world.worn()) <= world.story.mural.pebble.worn
    expect not Caption(world).title.is_empty()
  }
}

test "the whole mural shows the stone as it is now, even while its host walks between scenes" {
  var world = World(1)
  while world.story.scene() == 0 { world.advance(0.5) }
  world.shows_all = true
  expect world.worn() == 800
}
