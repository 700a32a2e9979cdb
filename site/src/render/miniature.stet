// Draws the whole length of the mural in miniature, with a marker where the viewer is looking.
import gpu
import graphics as g
import shading { Camera2d, Quad, Vec2, round, smoothstep, srgb, transparent, vec2 }
import ../art/sketch { wall_length }
import ../layout { Area }
import ./paint { Paint }
import ./plaster

const rows = 96
const unpainted = srgb(0x382e27)
const marker = srgb(0xfff4dc)

// `second` is the story's time when the miniature was last drawn.
pub type Miniature { picture: g.Texture, second: F32 = 0 }

pub fn Miniature.new() -> Miniature {
  sampler = g.Sampler { repeats: false }
  Miniature {
    picture: g.create_texture_by_drawing(3072, rows, transparent, (edit _) => {}, sampler: sampler),
  }
}

// It takes every stroke there is, so it's drawn only once a second.
pub fn Miniature.follow(edit self, paint: Paint, time: F32) {
  if time.floor() == @second { return }
  @second = time.floor()
  @picture.redraw(transparent, (edit pass) => {
    pass.camera = Camera2d { top_left: Vec2.zero(), size: vec2(wall_length, sketch.height) }
    paint.draw(edit pass, time, sketch.height / rows)
  })
}

// The pass's camera has to be in the page's pixels, and the canvas has `density` to each of those.
pub fn Miniature.draw(self, edit pass: g.RenderPass, area: Area, place: F32, density: F32) {
  (left, cell) = (area.top_left.x * density, area.size.x * density * sketch.width / wall_length)
  pass.draw_quads(
    gpu.Buffer.of([area]),
    :alpha,
    box => Quad.rectangle(box.center(), box.size, 0),
    (pixel, box) => {
      painted = pixel.sample(@picture, pixel.uv)
      bare = unpainted * (if is_on_line(pixel.x, left, cell) { 0.4 } else { 1 })
      color = painted.rgb() + bare.mix(plaster.lime, painted.a) * (1 - painted.a)
      gap = (pixel.uv.x - place / wall_length).abs() * box.size.x
      (color * smoothstep(1, 5, gap)).mix(marker, smoothstep(2, 1, gap)).opaque()
    },
  )
}

// The lines between cells are whole pixels of the canvas, so that none can fall between two.
fn is_on_line(x: F32, left: F32, cell: F32) -> Bool {
  nearest = round(left + round((x - left) / cell) * cell)
  0 < x - nearest < max(round(cell * 0.04), 1)
}
