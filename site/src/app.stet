// The page: it finds a GPU, and moves and draws the world on each frame.
import browser
import gpu
import graphics
import page
import shading { vec2 }
import ./layout { Area, Layout }
import ./render/studio { Studio }
import ./world { World }

var screen: HTMLCanvasElement? = none
var has_gpu: Bool? = none
var world = World(Random.below(1_000_000))

// A browser may take its GPU away, as after a long sleep, and then have none for a while.
task find_gpu {
  loop {
    @has_gpu = await gpu.start()
    if @has_gpu == true {
      await gpu.lost()
      @has_gpu = none
    }

    await sleep(2s)
  }
}

task play {
  run while @has_gpu == true and @screen is some(canvas)

  var studio = Studio(@world)
  var last_frame = await Window.next_frame()
  loop {
    now = await Window.next_frame()

    // A hidden tab gets no frames, so the gap is limited.
    seconds = F32(min(now - last_frame, 500.0) / 1000.0)
    last_frame = now
    layout = measure() else continue
    @world.advance(seconds)
    graphics.resize_to_display(canvas, most_pixels: 3_000_000)
    studio.draw(canvas, @world, layout)
  }
}

fn measure() -> Layout? {
  Layout {
    screen: (try area_of("canvas")).size,
    wall: try area_of("#wall"),
    window: try area_of("#window"),
    strip: try area_of("#strip"),
  }
}

fn area_of(selector: Str) -> Area? {
  box = try page.rect(selector)
  Area {
    top_left: vec2(F32(box.x), F32(box.y)),
    size: vec2(F32(box.width), F32(box.height)).max(vec2(1, 1)),
  }
}

view Page() {
  <main>
    <canvas
      role="img"
      aria-label="A long mural of dinosaurs, painted with the dust of a pebble that tumbles in a round window."
      on.mount={@screen = element}
    ></canvas>
    <div id="wall"></div>
    <div id="window"></div>
    <div id="strip"></div>
    if @has_gpu == false { <p>"This page needs WebGPU."</p> }
  </main>
}
