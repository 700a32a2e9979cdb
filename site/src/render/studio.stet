// Draws the world. A Studio holds only what's on the GPU, and a new one can be made at any time.
import browser
import graphics as g
import shading { srgb }
import ../layout { Layout }
import ../world { World }
import ./agate { Agate }
import ./grain
import ./paint { Paint }
import ./plaster
import ./window

const room = srgb(0x1d1714)

pub type Studio { noises: g.Texture, agate: Agate, paint: Paint }

pub fn Studio.new(world: World) -> Studio {
  noises = grain.tile()
  Studio { noises, agate: Agate(world.mural.pebble, noises), paint: Paint(noises) }
}

pub fn Studio.draw(edit self, canvas: HTMLCanvasElement, world: World, layout: Layout) {
  @paint.follow(world.mural)
  scale = layout.wall.size.y / 100
  frame = g.Frame.new(canvas)
  (columns, rows) = (frame.width, frame.height)
  frame.render_to_screen(room, (edit pass) => {
    pass.camera = layout.camera(layout.wall.top_left, scale)
    pass.fill(pixel => {
      wall = plaster.color(pixel, @noises)
      if pixel.position_2d().y < 100 { wall } else { room }
    })

    wall_rows = (F32(rows) * layout.wall.size.y / layout.screen.y).to_int_clamped(0, rows)
    pass.set_scissor(0, 0, columns, wall_rows)
    @paint.draw(edit pass, world.time, 1 / scale)
    pass.set_scissor(0, 0, columns, rows)
    pass.camera = layout.camera(layout.window.center(), layout.window_radius())
    window.draw(edit pass, @noises, @agate, world.gizzard, world.mural.pebble)
    pass.camera = layout.camera(layout.wall.top_left, scale)
    source = paint.Source {
      window: layout.window.center() / scale,
      radius: layout.window_radius() / scale,
    }

    paint.draw_specks(edit pass, world.mural, source, world.time)
  })
}
