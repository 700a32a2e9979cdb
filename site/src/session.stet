// The page's one world, and the commands that its buttons and keys give.
import page
import shading { vec2 }
import widgets/shortcuts { Command }
import ./figures/species { Species }
import ./layout { Area, Layout }
import ./world { World }

pub var world = World(Random.below(1_000_000))

pub type Order = pause | hurry | shake | begin_again | choose(Species)

pub live seed = @world.story.seed
pub live choices = @world.choices()

pub const commands: List<Command<Order>> = [
  Command { id: :pause, label: "Pause", keys: "p" },
  Command { id: :hurry, label: "Hurry", keys: "h" },
  Command { id: :shake, label: "Shake the stones", keys: "s" },
]

pub fn obey(order: Order) {
  match order {
    :pause => @world.is_paused = not @world.is_paused
    :hurry => @world.is_hurried = not @world.is_hurried
    :shake => @world.shake()
    :begin_again => @world = World(@seed + 1)
    :choose(animal) => @world.choose(animal)
  }
}

pub fn advance(seconds: F32) { @world.advance(seconds) }

pub fn tap(event: PointerEvent) {
  layout = measure() else return
  @world.touch(layout.on_wall(vec2(F32(event.client_x), F32(event.client_y)), @world.gaze()))
}

pub fn measure() -> Layout? {
  Layout {
    screen: (try area_of("canvas")).size,
    wall: try area_of("#wall"),
    window: try area_of("#window"),
    strip: try area_of("#strip"),
  }
}

fn area_of(selector: Str) -> Area? {
  box = try page.rect(selector)
  Area {
    top_left: vec2(F32(box.x), F32(box.y)),
    size: vec2(F32(box.width), F32(box.height)).max(vec2(1, 1)),
  }
}
