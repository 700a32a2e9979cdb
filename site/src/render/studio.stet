// Draws the world. A Studio holds only what's on the GPU, and a new one can be made at any time.
import browser
import graphics as g
import shading { srgb }
import ../layout { Layout }
import ../world { World }
import ./agate { Agate }
import ./grain
import ./paint { Paint }
import ./plaster
import ./window

const room = srgb(0x1d1714)

pub type Studio { noises: g.Texture, agate: Agate, paint: Paint }

pub fn Studio.new(world: World) -> Studio {
  noises = grain.tile()
  Studio { noises, agate: Agate(world.story.mural.pebble, noises), paint: Paint(noises) }
}

pub fn Studio.draw(edit self, canvas: HTMLCanvasElement, world: World, layout: Layout) {
  story = world.story
  @paint.follow(story.mural)
  frame = g.Frame.new(canvas)
  (columns, rows) = (frame.width, frame.height)
  camera = layout.wall_camera(world.gaze())
  frame.render_to_screen(room, (edit pass) => {
    pass.camera = camera
    pass.set_scissor(
      0,
      0,
      columns,
      (F32(rows) * layout.wall.size.y / layout.screen.y).to_int_clamped(0, rows),
    )
    pass.fill(pixel => plaster.color(pixel, @noises))
    @paint.draw(edit pass, story.time, camera.size.y / F32(rows))
    pass.set_scissor(0, 0, columns, rows)
    pass.camera = layout.camera(layout.window.center(), layout.window_radius())
    window.draw(edit pass, @noises, @agate, story.gizzard, story.mural.pebble)
    pass.camera = camera
    source = paint.Source {
      window: layout.on_wall(layout.window.center(), world.gaze()),
      radius: layout.window_radius() / layout.wall_scale(),
    }

    paint.draw_specks(edit pass, story.mural, source, story.time)
  })
}
