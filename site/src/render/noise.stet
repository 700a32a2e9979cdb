// A tile of noise for plaster, bristles and stone. Reading it is much cheaper than working it out.
import graphics as g
import shading { Vec2, mix, noise, rgba, transparent, vec2 }

// The tile is this many bumps wide.
const period: F32 = 64

// Red and green are two smooth noises, and blue is a cloudy one.
pub fn tile() -> g.Texture {
  g.create_texture_by_drawing(1024, 1024, transparent, (edit pass) => {
    pass.fill_with_alpha(:replace, pixel => {
      clouds = repeating(pixel.uv, period, 300) * 0.5
        + repeating(pixel.uv, period * 2, 500) * 0.3
        + repeating(pixel.uv, period * 5, 900) * 0.2
      rgba(repeating(pixel.uv, period, 0), repeating(pixel.uv, period, 100), clouds, 1)
    })
  })
}

// The last cell of each row and column blends into the first, so that the tile has no seams.
fn repeating(uv: Vec2, bumps: F32, offset: F32) -> F32 {
  at = uv * bumps + offset
  wrap = (uv * bumps - (bumps - 1)).max(Vec2.zero())
  mix(
    mix(noise(at), noise(at - vec2(bumps, 0)), wrap.x),
    mix(noise(at - vec2(0, bumps)), noise(at - bumps), wrap.x),
    wrap.y,
  )
}

// Each of these runs from -0.5 to 0.5.
pub data Noise { smooth: F32, other: F32, cloudy: F32 }

// The noise at a place, with bumps about one unit apart.
pub inline fn at(pixel: g.Fragment, noises: g.Texture, place: Vec2) -> Noise {
  texel = pixel.sample(noises, place / period)
  Noise { smooth: texel.r - 0.5, other: texel.g - 0.5, cloudy: texel.b - 0.5 }
}

// The same for use inside a branch, where the GPU has to be told how much of it one pixel covers.
pub inline fn scaled(noises: g.Texture, place: Vec2, pixel_size: F32) -> Noise {
  texel = noises.sample(place / period, mip_level: max((pixel_size * 1024 / period).log2(), 0))
  Noise { smooth: texel.r - 0.5, other: texel.g - 0.5, cloudy: texel.b - 0.5 }
}
