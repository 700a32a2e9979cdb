// The page: it finds a GPU, and moves and draws the world on each frame.
import browser
import gpu
import graphics
import widgets/shortcuts
import widgets/tooltips
import ./render/studio { Studio }
import ./controls
import ./session
import ./story/painter { Painter }
import ./world { World }

// A mural is put away only on the viewer's order. `obey` says which order that is.
claim never uses World.new except [session.first_world, session.obey]

// Nor is a hand left except on the viewer's order.
claim never uses Painter.add_hand except [session.obey]

var screen: HTMLCanvasElement? = none
var has_gpu: Bool? = none

// A browser may take its GPU away, as after a long sleep, and then have none for a while.
task find_gpu {
  loop {
    @has_gpu = await gpu.start()
    if @has_gpu == true {
      await gpu.lost()
      @has_gpu = none
    }

    await sleep(2s)
  }
}

task play {
  run while @has_gpu == true and @screen is some(canvas)
  restart on session.seed

  var studio = Studio(session.world)
  var last_frame = await Window.next_frame()
  loop {
    now = await Window.next_frame()

    // A hidden tab gets no frames, so the gap is limited.
    seconds = F32(min(now - last_frame, 500.0) / 1000.0)
    last_frame = now
    layout = session.measure() else continue
    session.advance(seconds)
    graphics.resize_to_display(canvas, most_pixels: 3_000_000)
    studio.draw(canvas, session.world, layout)
  }
}

view Page() {
  var keys = shortcuts.Listener()
  var last_press = PointerEvent {}
  live has_begun = session.world.story.time > 7

  <main
    class="dark"
    on.keydown={if @keys.press(event, session.commands) is some(order) { session.obey(order) }}
    on.pointerdown={@last_press = event}
    on.touchmove={controls.withhold_swipe(event, @last_press)}
  >
    <canvas
      role="img"
      aria-label="A long mural of dinosaurs, painted with the dust of a pebble that tumbles in a round window."
      on.mount={@screen = element}
    ></canvas>
    <h1 class.gone={@has_begun}>"What the Pebble Paid For"</h1>
    if @has_gpu == false {
      <p id="sorry">"This page needs WebGPU."</p>
    } else {
      <controls.Wall/>
      <controls.RoundWindow/>
      <controls.Miniature/>
      <controls.Caption/>
      <controls.Tools/>
    }
    <tooltips.Tooltips/>
  </main>
}
