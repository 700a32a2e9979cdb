// Draws the round window, in units of its radius.
import gpu
import graphics as g
import shading { Quad, Rgb, Rgba, Vec2, black, direction, fract, sin, smoothstep, srgb, vec2 }
import ../rules/pebble { Pebble }
import ../story/gizzard { Gizzard, Stone }
import ./agate { Agate, Sighting }
import ./grain

const hollow = srgb(0x1c0b0c)
const muscle = srgb(0x70302c)
const dark_stone = srgb(0x4c4744)
const pale_stone = srgb(0xa39888)
const brass = srgb(0xc9a25e)

pub fn draw(
  edit pass: g.RenderPass,
  noises: g.Texture,
  banded: Agate,
  stones: Gizzard,
  stone: Pebble,
) {
  disc = gpu.Buffer.of([Vec2.zero()])
  churn = stones.churn
  pass.draw_quads(
    disc,
    :alpha,
    at => Quad.square(at, 1),
    (pixel, _) => {
      lining(pixel, noises, churn).with_alpha(smoothstep(1, 0.98, pixel.position_2d().length()))
    },
  )

  pass.draw_quads(
    gpu.Buffer.of(stones.companions()),
    :alpha,
    companion => Quad.square(companion.at, companion.radius * 1.3),
    (pixel, companion) => plain_stone(pixel, noises, companion),
  )
  tumbling = stones.pebble()
  banded.draw(edit pass, stone, Sighting {
    at: tumbling.at,
    angle: tumbling.angle,
    scale: gizzard.magnification,
    left: stone.left(),
  })

  pass.draw_quads(disc, :alpha, at => Quad.square(at, 1.25), (pixel, _) => rim(pixel.position_2d()))
}

// The folds of the gizzard's wall, which twist as it squeezes.
fn lining(pixel: g.Fragment, noises: g.Texture, churn: F32) -> Rgb {
  at = pixel.position_2d()
  wrinkles = grain.at(pixel, noises, at.rotate(direction(churn * -0.5)) * 3).cloudy
  around = at.y.atan2(at.x + 1e-6) - churn * 0.5 + at.length() * sin(churn * 2.6) * 0.25
  folds = sin(around * 11 + wrinkles * 4).abs()
  hollow.mix(muscle, smoothstep(0.1, 1.1, at.length()) * (0.3 + folds * 0.7))
}

fn plain_stone(pixel: g.Fragment, noises: g.Texture, stone: Stone) -> Rgba {
  offset = (pixel.position_2d() - stone.at) / stone.radius
  place = offset.rotate(direction(-stone.angle)) * vec2(0.94, 1.08)
  lumps = grain.at(pixel, noises, place * 0.9 + stone.radius * 900).smooth
  speckle = grain.at(pixel, noises, place * 4 + stone.radius * 500).cloudy
  outward = place.length() + lumps * 0.22
  color = dark_stone.mix(pale_stone, fract(stone.radius * 370)) * (0.8 + speckle * 0.6)
  agate.lit(color, offset * 0.85, 0.35).with_alpha(smoothstep(1, 1 - 0.012 / stone.radius, outward))
}

// A brass ring, which casts a shadow both inward and on the wall.
fn rim(at: Vec2) -> Rgba {
  across = (at.length() - 0.985) / 0.04
  metal = agate.lit(brass * 0.8, at.normalize_or_zero() * across.clamp(-0.9, 0.9), 0.8)
  covers = smoothstep(1.15, 0.9, across.abs())
  black.mix(metal, covers).with_alpha(max(covers, smoothstep(4.5, 0, across.abs()) * 0.55))
}
