// Draws the pebble. It's shown as if cut open, so its rim is the color that's being worn away, and
// the rings inside it are the colors still to come.
import gpu
import graphics as g
import math { tau }
import shading {
  Quad, Rgb, Rgba, Vec2, Vec3, direction, floor, fract, mix, saturate, sin, smoothstep, sqrt, srgb,
  vec2, vec3, white,
}
import ../rules/pebble { Pebble, corner_count }
import ../rules/strata { Pigment }
import ./noise

const grains_per_texel = 10
const core_color = srgb(0xe0522a)
const core_rings = srgb(0xfff0dc)

// A place to draw the pebble, and how much of it is left there. `scale` is units to a nanometer.
pub data Sighting { at: Vec2, angle: F32, scale: F32, left: Int, opacity: F32 = 1 }

// `rings` has the colors of the grains, from the core outward.
pub type Agate { rings: g.Texture, noises: g.Texture }

pub fn Agate.new(stone: Pebble, noises: g.Texture) -> Agate {
  texels = List.filled_by(stone.grains.size / grains_per_texel, k => {
    ring_color(stone.grains[stone.grains.size - 1 - k * grains_per_texel], F32(k))
      .opaque()
      .to_packed()
  })

  Agate { rings: g.create_texture(texels, texels.size, g.Sampler { repeats: false }), noises }
}

fn ring_color(pigment: Pigment, depth: F32) -> Rgb {
  srgb(pigment.full).mix(srgb(pigment.thick), 0.18 + 0.18 * sin(depth * tau / 320 + 1))
}

data Corner { radius: F32, jag: F32 }

fn corners(stone: Pebble, left: Int) -> gpu.Buffer<Corner> {
  gpu.Buffer.of(stone.jags.map(jag => Corner {
    radius: F32(pebble.radius(jag, left)),
    jag: F32(jag),
  }))
}

// The stone is a little wider than it's tall.
const squeeze = vec2(1, 1.16)

// The way from the middle of the stone to each of its corners, as it's drawn.
pub fn Sighting.spokes(self, stone: Pebble) -> List<Vec2> {
  List.filled_by(corner_count, k => {
    place = direction(F32(k) * tau / corner_count) * F32(pebble.radius(stone.jags[k], @left))
    (place / squeeze).rotate(direction(@angle)) * @scale
  })
}

// A pixel's place on the stone, in nanometers.
fn place_on_stone(offset: Vec2, angle: F32, scale: F32) -> Vec2 {
  offset.rotate(direction(-angle)) * squeeze / scale
}

// The whole part of the result is the corner before this place.
fn corners_round(place: Vec2) -> F32 { fract(place.y.atan2(place.x + 0.5) / tau) * corner_count }

fn between(outline: gpu.Buffer<Corner>, turn: F32) -> Corner {
  index = turn.to_int_clamped(0, corner_count - 1)
  (a, b) = (outline.items()[index], outline.items()[(index + 1) % corner_count])
  Corner { radius: mix(a.radius, b.radius, fract(turn)), jag: mix(a.jag, b.jag, fract(turn)) }
}

// This undoes pebble.radius, to find how many grains will be left when a place is uncovered.
fn grains_under(distance: F32, jag: F32) -> F32 {
  depth = max(distance - pebble.core_radius, 0) / pebble.grain_depth
  2 * depth / (1 + sqrt(1 + 4 * depth * jag / pebble.jag_divisor / pebble.grain_depth))
}

// How the stone looks at one age. `skin` is the place in `rings` of the layer that's being worn.
data Surface { angle: F32, scale: F32, total: F32, roughness: F32, skin: F32 }

pub fn Agate.draw(self, edit pass: g.RenderPass, stone: Pebble, seen: Sighting) {
  (left, total) = (F32(seen.left), F32(stone.grains.size))
  skin = (floor((left - 0.5) / grains_per_texel) + 0.5) * grains_per_texel / total
  surface = Surface { angle: seen.angle, scale: seen.scale, total, roughness: left / total, skin }
  (outline, opacity) = (corners(stone, seen.left), seen.opacity)
  reach = F32(pebble.radius(1000, seen.left)) * seen.scale * 1.1
  pass.draw_quads(
    gpu.Buffer.of([seen.at]),
    :alpha,
    at => Quad.square(at, reach),
    (pixel, at) => @color(pixel, at, outline, surface) * white.with_alpha(opacity),
  )
}

fn Agate.color(
  self,
  pixel: g.Fragment,
  at: Vec2,
  outline: gpu.Buffer<Corner>,
  surface: Surface,
) -> Rgba {
  roughness = surface.roughness
  place = place_on_stone(pixel.position_2d() - at, surface.angle, surface.scale)
  turn = corners_round(place)
  rim = between(outline, turn)
  outward = place.length() / rim.radius
  waver = noise.at(pixel, @noises, place / 5e6).cloudy * (1 - outward) * 3e6
  pits = noise.at(pixel, @noises, place / 9e5).cloudy * roughness

  // The layer that's being worn wraps over the edge as a rind, so that it can be seen from afar.
  distance = (place.length() + waver) * (1 + min(roughness * 10, 0.2))
  depth = min(grains_under(distance, rim.jag) / surface.total, surface.skin)
  ring = pixel.sample(@rings, vec2(depth, 0.5)).rgb()
  core = core_color.mix(core_rings, smoothstep(0.3, 1, sin(distance / 2.9e5)) * 0.8)
  mineral = core.mix(ring, smoothstep(1, 1.03, distance / pebble.core_radius))

  // A rough stone has flat facets, and a worn one is domed.
  facet = mix(turn, floor(turn) + 0.5, roughness) * tau / corner_count + surface.angle
  tilt = outward * outward * (0.85 + roughness * 0.25 * sin(floor(turn) * 7))
  edge = saturate((1 - outward) / max(pixel.width_of(_ => outward), 1e-4))
  lit(mineral * (1 + pits * 0.7), direction(facet) * tilt, 1 - roughness).with_alpha(edge)
}

// The outline that the stone began with, as a dotted line.
pub fn draw_first_outline(edit pass: g.RenderPass, stone: Pebble, seen: Sighting) {
  outline = corners(stone, stone.grains.size)
  (angle, scale, opacity) = (seen.angle, seen.scale, seen.opacity)
  pass.draw_quads(
    gpu.Buffer.of([seen.at]),
    :alpha,
    at => Quad.square(at, 1),
    (pixel, at) => {
      place = place_on_stone(pixel.position_2d() - at, angle, scale)
      turn = corners_round(place)
      gap = (place.length() - between(outline, turn).radius).abs() * scale
      core_rings.with_alpha(
        smoothstep(0.014, 0.004, gap) * saturate(sin(turn * tau * 4) * 2) * opacity
      )
    },
  )
}

// Lights a stone from the upper left. `slope` is zero where it faces the viewer.
pub fn lit(color: Rgb, slope: Vec2, polish: F32) -> Rgb {
  normal = Vec3.of(slope, sqrt(max(1 - slope.length_squared(), 0.02))).normalize_or_zero()
  light = saturate(normal.dot(vec3(-0.42, -0.55, 0.72)))
  gleam = saturate(normal.dot(vec3(-0.22, -0.3, 0.928))).powi(160)
  color * (0.45 + light * 0.9) + white * (gleam * polish * polish * 0.9)
}
