// The bare wall, and the light that falls on it. The river, the seasons and the living animals are
// all light and shadow here, so they leave no trace.
import graphics as g
import shading {
  Rgb, Vec2, direction, exp, floor, rgb, saturate, sin, smoothstep, srgb, vec2, white,
}
import ../scenery/riverside { far_bank, near_bank }
import ../story/season { Season }
import ../story/staging
import ../story/story { Story }
import ./noise

pub const lime = srgb(0xf3e9d6)

// How much of each color a full shadow takes away, as a power of e.
const shade = rgb(3.1, 3.3, 2.7)

// `corner` is where the riverside begins on the wall.
pub data Daylight {
  corner: Vec2,
  pebble: Vec2,
  time: F32,
  river: F32,
  autumn: F32,
  winter: F32,
  spring: F32,
}

pub fn Daylight.new(story: Story) -> Daylight {
  Daylight {
    corner: staging.corner_of(story.scene()),
    pebble: staging.pebble(story)?.at else Vec2.zero(),
    time: story.time,
    river: staging.river_presence(story),
    autumn: Season.autumn.strength(story),
    winter: Season.winter.strength(story),
    spring: Season.spring.strength(story),
  }
}

pub fn color(pixel: g.Fragment, noises: g.Texture, shadows: g.Texture, day: Daylight) -> Rgb {
  at = pixel.position_2d() - day.corner
  trowel = noise.at(pixel, noises, pixel.position_2d() * 0.06).cloudy
  sand = noise.at(pixel, noises, pixel.position_2d() * 1.1).cloudy
  darkness = max(pixel.sample(shadows, pixel.uv).r, landforms(at) * day.river)
  ripples = noise.at(pixel, noises, vec2(at.x * 0.1 - day.time * 0.5, at.y * 1.3)).smooth
    + noise.at(pixel, noises, vec2(at.x * 0.22 - day.time * 0.3, at.y * 1.7 + day.time * 0.4)).other
  outdoors = day.glow(at) + white * (glitter(at, ripples) * (1 - day.winter) * (1 - darkness))
  sunbeam = rgb(1, 0.8, 0.45)
    * (exp(-(pixel.position_2d() - day.pebble).length_squared() / 36) * day.river * (1 - darkness))
  light = day.weather(white.mix(outdoors, day.river) * (shade * -darkness).map(exp) + sunbeam, at)

  // The light stops short of the finished scenes, or it would show through their thin washes.
  reach = if day.corner.x > 0 { smoothstep(0, 6, at.x) } else { 1 }
  lime * (1 + trowel * 0.1 + sand * 0.12) * white.mix(light, reach)
}

const sun = vec2(124, 40)

// Two ranges of hills, the river and its near bank.
fn landforms(at: Vec2) -> F32 {
  far = at.y - 50 - sin(at.x * 0.045 + 2) * 6 - sin(at.x * 0.11) * 2.5
  near = at.y - 62 - sin(at.x * 0.06) * 3 - sin(at.x * 0.17 + 1)
  hills = max(saturate(far) * (0.1 - far * 0.003), saturate(near) * (0.16 + near * 0.012))
  bank = at.y - near_bank - sin(at.x * 0.09 + 1) * 1.2
  land = hills * smoothstep(far_bank + 0.5, far_bank - 0.5, at.y)
  max(land, saturate(bank * 2) * (0.3 + bank * 0.014)) + water(at) * 0.1
}

fn water(at: Vec2) -> F32 {
  saturate(at.y - far_bank + 0.5) * saturate((near_bank + 1 - at.y) / 3)
}

fn glitter(at: Vec2, ripples: F32) -> F32 {
  under_sun = exp(-((at.x - sun.x) / 26).powi(2))
  water(at) * (smoothstep(0.22, 0.34, ripples + under_sun * 0.25) * 0.7 + ripples * 0.2)
}

fn Daylight.glow(self, at: Vec2) -> Rgb {
  from_sun = (at - sun).length()
  summer =
    rgb(1.1, 0.93, 0.66).mix(rgb(0.6, 0.6, 0.74), smoothstep(5, 150, from_sun + (60 - at.y) * 0.5))
  tint = white
    .mix(rgb(1.05, 0.68, 0.42), @autumn)
    .mix(rgb(0.46, 0.66, 1.1), @winter)
    .mix(rgb(0.68, 0.95, 0.85), @spring)
  summer * tint + white * (smoothstep(9.5, 8.5, from_sun) * 0.4 + exp(from_sun * -0.08) * 0.3)
}

// Leaves fall as shadows, and snow and rain as flecks of light.
fn Daylight.weather(self, light: Rgb, at: Vec2) -> Rgb {
  if @autumn + @winter + @spring <= 0 { return light }
  gust = sin(at.y * 0.09 + @time) * 3
  leaf =
    fleck((at - vec2(@time * 16 + gust, @time * 13)) / 12).rotate(direction(@time * 2 + at.x * 0.1))
  flake = fleck((at - vec2(gust, @time * 11)) / 6)
  drop = fleck(vec2(at.x + at.y * 0.25, at.y - @time * 95) / vec2(3, 24))
  leaves = smoothstep(0.14, 0.11, leaf.length() + leaf.y.abs() * 1.4) * @autumn
  snow = smoothstep(0.12, 0.05, flake.length()) * @winter
  rain = smoothstep(0.2, 0, (drop * vec2(3, 1)).length()) * @spring
  (light * (1 - leaves * 0.8)).mix(white * 1.2, snow + rain * 0.7)
}

// Each square of a grid has one fleck somewhere in it. This is the way from that to `at`.
fn fleck(at: Vec2) -> Vec2 {
  cell = at.map(floor)
  at - cell - 0.2 - vec2(shading.noise(cell), shading.noise(cell + 57)) * 0.6
}
