// Draws the world. A Studio holds only what's on the GPU, and a new one can be made at any time.
import browser
import graphics as g
import shading { Vec2, srgb, transparent, vec2 }
import ../layout { Area, Layout }
import ../story/staging
import ../story/story { Story }
import ../whole_mural
import ../world { World }
import ./agate { Agate, Sighting }
import ./miniature { Miniature }
import ./noise
import ./paint { Paint }
import ./plaster { Daylight }
import ./shadows { Shadows }
import ./window

const room = srgb(0x1d1714)

// The pebble is shown far larger than life on the wall, or it would be lost under a foot.
const pebble_scale: F32 = 1.5e-7

pub type Studio {
  noises: g.Texture,
  agate: Agate,
  paint: Paint,
  shadows: Shadows,
  miniature: Miniature,
}

pub fn Studio.new(world: World) -> Studio {
  noises = noise.tile()
  Studio {
    noises,
    agate: Agate(world.story.mural.pebble, noises),
    paint: Paint(noises),
    shadows: Shadows(world.story),
    miniature: Miniature(),
  }
}

pub fn Studio.draw(edit self, canvas: HTMLCanvasElement, world: World, layout: Layout) {
  @paint.follow(world.story.mural)
  @shadows.follow(world.story)
  @miniature.follow(@paint, world.story.time)

  var frame = g.Frame.new(canvas)
  pixels = vec2(F32(frame.width), F32(frame.height))
  camera = layout.wall_camera(world.gaze())
  shade = frame.render_to_texture(
    frame.width,
    frame.height,
    transparent,
    format: :r8,
    (edit pass) => {
      pass.camera = camera
      @shadows.draw(edit pass, world.story)
    },
  )

  frame.render_to_screen(room, (edit pass) => {
    if world.shows_whole_mural {
      @draw_whole_mural(edit pass, world.story, layout, pixels)
    } else {
      clip(edit pass, layout.wall, layout, pixels)
      pass.camera = camera
      @draw_wall(edit pass, world.story, shade, camera.size.y / pixels.y)
    }

    clip(edit pass, layout.whole(), layout, pixels)
    pass.camera = layout.camera(Vec2.zero(), 1)
    @miniature.draw(edit pass, layout.miniature, world.eye.place, pixels.x / layout.screen.x)
    @draw_window(edit pass, world, layout)
  })
}

// Confines the drawing to an area. The canvas has `pixels`, which needn't match the page's.
fn clip(edit pass: g.RenderPass, area: Area, layout: Layout, pixels: Vec2) {
  (left, top) = nearest_pixel(area.top_left / layout.screen, pixels)
  (right, bottom) = nearest_pixel((area.top_left + area.size) / layout.screen, pixels)
  pass.set_scissor(left, top, right - left, bottom - top)
}

fn nearest_pixel(uv: Vec2, pixels: Vec2) -> (Int, Int) {
  at = uv.map(shading.saturate) * pixels + 0.5
  (at.x.to_int_clamped(), at.y.to_int_clamped())
}

fn Studio.draw_wall(
  self,
  edit pass: g.RenderPass,
  story: Story,
  shade: g.Texture,
  pixel_size: F32,
) {
  day = Daylight(story)
  pass.fill(pixel => plaster.color(pixel, @noises, shade, day))
  @paint.draw(edit pass, story.time, pixel_size)
  if sighting_on_wall(story) is some(seen) { @agate.draw(edit pass, story.mural.pebble, seen) }
}

// How the pebble appears on the wall, if it's in sight.
fn sighting_on_wall(story: Story) -> Sighting? {
  // Wherever it is, and whoever holds it, it has one scale and its present age.
  claim if result is some(seen) {
    seen.scale == pebble_scale and seen.left == story.mural.pebble.left()
  }

  claim if story.act.surroundings == :river { result is not none }

  glimpse = try staging.pebble(story)
  Sighting {
    at: glimpse.at,
    angle: glimpse.angle,
    scale: pebble_scale,
    left: story.mural.pebble.left(),
    opacity: glimpse.opacity,
  }
}

fn Studio.draw_whole_mural(
  self,
  edit pass: g.RenderPass,
  story: Story,
  layout: Layout,
  pixels: Vec2,
) {
  for row in whole_mural.rows(layout, story.scene()) {
    clip(edit pass, row.area, layout, pixels)
    camera = layout.camera(row.area.top_left - vec2(row.left * row.scale, 0), row.scale)
    pass.camera = camera
    pass.fill(_ => plaster.lime)
    @paint.draw(edit pass, story.time, camera.size.y / pixels.y)
  }
}

fn Studio.draw_window(self, edit pass: g.RenderPass, world: World, layout: Layout) {
  pass.camera = layout.camera(layout.window.center(), layout.window_radius())
  window.draw(edit pass, @noises, @agate, world)
  if world.is_looking_back() { return }

  pass.camera = layout.wall_camera(world.gaze())
  source = paint.Source {
    window: layout.on_wall(layout.window.center(), world.gaze()),
    radius: layout.window_radius() / layout.wall_scale(),
  }

  paint.draw_specks(edit pass, world.story.mural, source, world.story.time)
}
