// Draws the round window, in units of its radius.
import gpu
import graphics as g
import math { pi }
import shading { Quad, Rgb, Rgba, Vec2, black, direction, fract, sin, smoothstep, srgb, vec2 }
import ../rules/pebble { Pebble }
import ../story/gizzard { Stone }
import ../story/season { Season }
import ../story/story { Story }
import ../world { World }
import ./agate { Agate, Sighting }
import ./noise

const hollow = srgb(0x1c0b0c)
const muscle = srgb(0x70302c)
const wool = srgb(0x4670b0)
const dark_stone = srgb(0x4c4744)
const pale_stone = srgb(0xa39888)
const brass = srgb(0xc9a25e)
const deep_water = srgb(0x123c48)
const shallows = srgb(0x6cb0a8)
const velvet = srgb(0x38344a)
const frost = srgb(0xdcecf8)

pub fn draw(edit pass: g.RenderPass, noises: g.Texture, banded: Agate, world: World) {
  seen = sighting(world)
  if shows_specimen(world) {
    draw_specimen(edit pass, banded, world.story.mural.pebble, seen)
  } else {
    draw_stones(edit pass, noises, banded, world.story, seen)
  }

  draw_rim(edit pass)
}

fn shows_specimen(world: World) -> Bool { world.is_looking_back() or world.story.act == :ended }

// How the pebble appears in the window.
fn sighting(world: World) -> Sighting {
  // Every view has the same scale, so that the stone's size tells its age.
  claim result.scale == gizzard.magnification

  // Only sliding back changes its age, and never to one that hasn't come.
  claim if world.eye.goal is none { result.left == world.story.mural.pebble.left() }
  claim world.story.mural.pebble.left() <= result.left <= world.story.mural.pebble.grains.size

  (stone, worn, tumbling) = (world.story.mural.pebble, world.worn(), world.story.gizzard.pebble())
  (scale, left) = (gizzard.magnification, stone.grains.size - worn)
  if shows_specimen(world) {
    Sighting { at: Vec2.zero(), angle: F32(worn) * 2e-4, scale, left }
  } else {
    seen = Sighting { at: tumbling.at, angle: tumbling.angle, scale, left }
    Sighting { ..seen, at: clear_of_rim(seen.at, seen.spokes(stone)) }
  }
}

// The pebble tumbles as if it were round, so it's moved in when a corner would go under the rim.
fn clear_of_rim(middle: Vec2, spokes: [Vec2]) -> Vec2 {
  var at = middle
  for spoke in spokes {
    corner = at + spoke
    at -= corner.normalize_or_zero() * max(corner.length() - gizzard.inner_radius, 0)
  }

  at
}

fn draw_stones(
  edit pass: g.RenderPass,
  noises: g.Texture,
  banded: Agate,
  story: Story,
  seen: Sighting,
) {
  (churn, time, surroundings) = (story.gizzard.churn, story.time, story.surroundings())
  glaze(edit pass, pixel => {
    (flesh, water) = (lining(pixel, noises, churn), river(pixel, noises, time))
    match surroundings {
      :river => water.opaque()
      :gizzard => flesh.opaque()
      :mittens => knitting(pixel.position_2d().rotate(direction(sin(churn * 2.6) * 0.2))).opaque()
    }
  })

  pass.draw_quads(
    gpu.Buffer.of(story.gizzard.companions()),
    :alpha,
    companion => Quad.square(companion.at, companion.radius * 1.3),
    (pixel, companion) => plain_stone(pixel, noises, companion),
  )
  banded.draw(edit pass, story.mural.pebble, seen)

  // The glass frosts over in winter, and goes dark for a moment when the pebble changes hands.
  (winter, dark) = (Season.winter.strength(story), smoothstep(1, 0, time - story.moved))
  glaze(edit pass, pixel => {
    crystals = noise.at(pixel, noises, pixel.position_2d() * 9).cloudy
    ice = smoothstep(0.5, 1, pixel.position_2d().length() + crystals * 0.7) * winter
    black.mix(frost, winter).with_alpha(max(dark, ice))
  })
}

// The stone by itself, inside the outline that it began with.
fn draw_specimen(edit pass: g.RenderPass, banded: Agate, stone: Pebble, seen: Sighting) {
  glaze(edit pass, pixel => (velvet * (1.1 - pixel.position_2d().length())).opaque())
  agate.draw_first_outline(edit pass, stone, Sighting { ..seen, opacity: 0.5 })
  banded.draw(edit pass, stone, seen)
}

// Colors the whole of the glass.
inline fn glaze(edit pass: g.RenderPass, color: pure fn(g.Fragment) -> Rgba) {
  pass.draw_quads(
    gpu.Buffer.of([Vec2.zero()]),
    :alpha,
    at => Quad.square(at, 1),
    (pixel, _) => {
      tint = color(pixel)
      tint.rgb().with_alpha(tint.a * smoothstep(1, 0.98, pixel.position_2d().length()))
    },
  )
}

fn draw_rim(edit pass: g.RenderPass) {
  middle = gpu.Buffer.of([Vec2.zero()])
  pass.draw_quads(
    middle,
    :alpha,
    at => Quad.square(at, 1.25),
    (pixel, _) => rim(pixel.position_2d()),
  )
}

fn knitting(at: Vec2) -> Rgb {
  across = (fract(at.x * 4) - 0.5).abs() * 2
  stitch = sin(across * pi) * sin((at.y * 6 + across) * pi).abs()
  wool * (0.2 + stitch * 0.8) * (1 - at.length_squared() * 0.4)
}

// Shallow water, with a net of sunlight moving in it.
fn river(pixel: g.Fragment, noises: g.Texture, time: F32) -> Rgb {
  at = pixel.position_2d()
  ripples = noise.at(pixel, noises, at * vec2(2.5, 5) - vec2(time * 0.7, 0)).smooth
    + noise.at(pixel, noises, at * vec2(3, 6) + vec2(0, time * 0.4)).other
  deep_water.mix(
    shallows,
    smoothstep(0.8, -1.2, at.y) * (0.7 + smoothstep(0.12, 0, ripples.abs()) * 0.7),
  )
}

// The folds of the gizzard's wall, which twist as it squeezes.
fn lining(pixel: g.Fragment, noises: g.Texture, churn: F32) -> Rgb {
  at = pixel.position_2d()
  wrinkles = noise.at(pixel, noises, at.rotate(direction(churn * -0.5)) * 3).cloudy
  around = at.y.atan2(at.x + 1e-6) - churn * 0.5 + at.length() * sin(churn * 2.6) * 0.25
  folds = sin(around * 11 + wrinkles * 4).abs()
  hollow.mix(muscle, smoothstep(0.1, 1.1, at.length()) * (0.3 + folds * 0.7))
}

fn plain_stone(pixel: g.Fragment, noises: g.Texture, stone: Stone) -> Rgba {
  offset = (pixel.position_2d() - stone.at) / stone.radius
  place = offset.rotate(direction(-stone.angle)) * vec2(0.94, 1.08)
  lumps = noise.at(pixel, noises, place * 0.9 + stone.radius * 900).smooth
  speckle = noise.at(pixel, noises, place * 4 + stone.radius * 500).cloudy
  outward = place.length() + lumps * 0.22
  color = dark_stone.mix(pale_stone, fract(stone.radius * 370)) * (0.8 + speckle * 0.6)
  agate.lit(color, offset * 0.85, 0.35).with_alpha(smoothstep(1, 1 - 0.012 / stone.radius, outward))
}

// A brass ring, which casts a shadow both inward and on the wall.
fn rim(at: Vec2) -> Rgba {
  across = (at.length() - 0.985) / 0.04
  metal = agate.lit(brass * 0.8, at.normalize_or_zero() * across.clamp(-0.9, 0.9), 0.8)
  covers = smoothstep(1.15, 0.9, across.abs())
  black.mix(metal, covers).with_alpha(max(covers, smoothstep(4.5, 0, across.abs()) * 0.55))
}
