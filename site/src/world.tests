import ./caption { Caption }
import ./figures/host { Host }
import ./figures/outlines { Disc, discs }
import ./story/actor { Actor }

type Move = wait(u8) | slide_to(u8) | touch(u8) | shake | show_whole_mural | leave_hand

test "whatever the viewer does, the stone never grows, and no age is shown that hasn't come" (
  moves: List<Move>,
) {
  set_time_limit(5m)
  var world = World(1)
  for move in moves {
    worn = world.story.mural.pebble.worn
    match move {
      :wait(time) => {
        world.return_to_now()
        world.advance(F32(time) / 6)
      }
      :slide_to(place) => world.slide_to(F32(place) * 6 - 20)
      :touch(x) => world.touch(shading.vec2(world.gaze() + F32(x) - 128, 56))
      :shake => world.shake()
      :show_whole_mural => world.shows_whole_mural = true
      :leave_hand => world.leave_hand()
    }

    world.advance(0.5)
    expect max(worn, world.worn()) <= world.story.mural.pebble.worn
    expect not Caption(world).title.is_empty()
  }
}

test "the whole mural shows the stone as it is now, even while its host walks between scenes" {
  var world = World(1)
  while world.story.scene() == 0 { world.advance(0.5) }
  world.shows_whole_mural = true
  expect world.worn() == 800
}

fn at_first_choice() -> World {
  var world = World(1)
  while world.choices().is_empty() { world.advance(0.1) }
  world
}

test "for half a second after coming back to now, a touch chooses nobody, and then it does" {
  set_time_limit(2m)
  var world = at_first_choice()
  if each(false, true) { world.shows_whole_mural = true } else { world.slide_to(80) }
  world.advance(1)
  world.return_to_now()
  shadow = staging.actors(world.story)[1].hold(1)
  for _ in 0..=30 {
    world.touch(shadow)
    expect world.story.act == :parade
    world.advance(1.0 / 60.0)
  }

  world.advance(0.25)
  world.touch(shadow)
  expect world.story.act == :approach
}

test "touching the Brachiosaurus's head as it browses chooses the Brachiosaurus" {
  set_time_limit(2m)
  var world = at_first_choice()
  world.advance(12)
  world.touch(staging.actors(world.story)[1].hold(0))
  expect world.story.host_of(4) == :animal(:brachiosaurus)
}

// Who is chosen by a touch, if anyone is.
fn chosen_at(world: World, at: Vec2) -> Host? {
  var touched = copy world
  touched.touch(at)
  if touched.story.act == :parade { none } else { touched.story.host_of(touched.story.scene()) }
}

test "at every choice, a touch on any part of a shadow chooses that animal, and one in the sky none" {
  set_time_limit(10m)
  var world = World(1)
  while world.story.scene() < 17 {
    world.advance(2)
    if world.choices().is_empty() { continue }
    passing = staging.actors(world.story)
    for actor in passing {
      others = discs(passing.filter(other => other.host != actor.host).flat_map(Actor.silhouette))
      for mark in actor.silhouette() {
        for at in [mark.from, mark.to] {
          // Where a nose meets a tail, either will do.
          if (Disc { at, radius: 0.5 }).touches(others) { continue }
          expect chosen_at(world, at) == actor.host
        }
      }

      expect chosen_at(world, shading.vec2(actor.place.at.x, 15)) == none
    }
  }
}

test "as the host walks out of a scene, a nudge back shows the stone just a little younger" {
  var world = World(1)
  while world.story.scene() == 0 { world.advance(0.1) }
  world.slide_by(-1)
  world.advance(1)
  expect 790 <= world.worn() < 800
}

fn hand_size(world: World, scene: Int) -> Int { story.hand_strokes(world.story, scene).size }

// The moves that can take a press, refuse it, or hold up its hand.
type HandMove = wait(u8) | slide_back(u8) | pause | shake | show_whole_mural | leave_hand

test "whatever the viewer does, a scene ends with a whole hand if a press was taken in it, or none" (
  moves: List<HandMove>,
) {
  set_time_limit(10m)
  var world = World(1), taken = List<Int>()
  world.advance(16)
  for move in moves {
    match move {
      :wait(time) => {
        world.return_to_now()
        world.advance(F32(time) / 20)
      }
      :slide_back(distance) => world.slide_by(-F32(distance))
      :pause => world.is_paused = not world.is_paused
      :shake => world.shake()
      :show_whole_mural => world.shows_whole_mural = true
      :leave_hand => {
        if world.can_leave_hand() { taken.push(world.story.scene()) }
        world.leave_hand()
      }
    }
  }

  world.return_to_now()
  world.is_paused = false
  while world.story.act == :painting { world.advance(1) }
  expect Set.of(taken).size == taken.size
  for scene in 0..=20 {
    expect hand_size(world, scene) == (if taken.has(scene) { 12 } else { 0 })
  }
}
