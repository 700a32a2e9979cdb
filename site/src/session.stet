// The page's one world, and the commands that its buttons and keys give.
import page
import shading { Vec2, vec2 }
import widgets/shortcuts { Command }
import ./art/sketch
import ./figures/species { Species }
import ./layout { Area, Layout }
import ./story/itinerary
import ./viewpoint
import ./whole_mural
import ./world { World }

fn first_world() -> World { World(Random.below(1_000_000)) }

pub var world = first_world()

pub type Order =
  | pause
  | hurry
  | shake
  | leave_hand
  | begin_again
  | choose(Species)
  | earlier
  | later
  | now
  | show_whole_mural

pub live seed = @world.story.seed
pub live choices = @world.choices()

pub const commands: List<Command<Order>> = [
  Command { id: :pause, label: "Pause", keys: "p" },
  Command { id: :hurry, label: "Hurry", keys: "h" },
  Command { id: :shake, label: "Shake the stones", keys: "s" },
  Command { id: :show_whole_mural, label: "See the whole mural", keys: "w" },
  Command { id: :leave_hand, label: "Leave a handprint", keys: "m" },
  Command { id: :earlier, label: "Look at the scene before", keys: "left" },
  Command { id: :later, label: "Look at the scene after", keys: "right" },
  Command { id: :now, label: "Back to now", keys: "escape" },
]

pub fn obey(order: Order) {
  claim before World.new(_) { order == :begin_again }
  claim before World.leave_hand(_) { order == :leave_hand }

  match order {
    :pause => @world.is_paused = not @world.is_paused
    :hurry => @world.is_hurried = not @world.is_hurried
    :show_whole_mural => @world.shows_whole_mural = not @world.shows_whole_mural
    :shake => @world.shake()
    :leave_hand => @world.leave_hand()
    :begin_again => @world = World(itinerary.next_pebble(@seed))
    :choose(animal) => @world.choose(animal)
    :earlier => @world.slide_to(viewpoint.middle_before(@world.goal()))
    :later => @world.slide_to(viewpoint.middle_after(@world.goal()))
    :now => @world.return_to_now()
  }
}

pub fn advance(seconds: F32) { @world.advance(seconds) }

pub fn slide_to(place: F32) { @world.slide_to(place) }

// ## The pointer, on the wall

pub fn drag(pixels: F64) {
  layout = measure() else return
  @world.slide_by(F32(-pixels) / layout.wall_scale())
}

pub fn tap(pixel: Vec2) {
  layout = measure() else return
  if not @world.shows_whole_mural {
    @world.touch(layout.on_wall(pixel, @world.gaze()))
  } else if whole_mural.place_at(whole_mural.rows(layout, @world.story.scene()), pixel)
      is some(place) {
    @world.slide_to((F32(viewpoint.scene_at(place)) + 0.5) * sketch.width)
  }
}

// ## The layout

pub fn measure() -> Layout? {
  Layout {
    screen: (try area_of("canvas")).size,
    wall: try area_of("#wall"),
    window: try area_of("#window"),
    miniature: try area_of("#miniature"),
  }
}

fn area_of(selector: Str) -> Area? {
  box = try page.rect(selector)
  Area {
    top_left: vec2(F32(box.x), F32(box.y)),
    size: vec2(F32(box.width), F32(box.height)).max(vec2(1, 1)),
  }
}
