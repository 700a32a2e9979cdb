// The sky, and what's in it.
import shading { Vec2, direction, mix, vec2, vec3 }
import ../art/shapes
import ../art/sketch { Coat, Sketch }
import ../figures/pose { Placement }
import ../rules/mark { Mark, Style }
import ./land

// Long washes, which change from one tone at the top of the wall to another at the horizon.
pub fn wash(edit scene: Sketch, coat: Coat, top_tone: F32, low_tone: F32) {
  for row in 0..8 {
    for column in 0..3 {
      from = vec2(F32(column) * 58 - scene.between(4, 16), F32(row) * 9.5 + scene.within(2))
      to = from + vec2(82, scene.within(3))
      style = Style { brush: :wash, tone: mix(top_tone, low_tone, F32(row) / 7), nearness: -9 }
      via = from.mix(to, 0.5) + vec2(0, scene.within(4))
      scene.add(coat, shapes.curve(from, via, to, vec3(7, 10, 7), style))
    }
  }
}

// A disc in a broken halo.
pub fn sun(edit scene: Sketch, at: Vec2, radius: F32, tone: F32 = 0.5) {
  scene.add(:accent, shapes.dab(at, radius, Style { tone, shade: -0.08, nearness: -8 }))
  for k in 0..16 {
    (angle, reach) = (F32(k) * 2.4, radius * (1.18 + F32(k) * 0.04))
    (from, to) = (at + direction(angle) * reach, at + direction(angle + 0.8) * reach)
    scene.add(:accent, shapes.sweep(from, to, 0.21, 0.28, Style { tone: tone * 0.6, nearness: -8 }))
  }
}

// A bank of cloud, with billows on top and a flat underside.
pub fn cloud(edit scene: Sketch, at: Vec2, size: F32, tone: F32 = 0) {
  style = Style { tone, shade: -0.07, nearness: -7 }
  for along in [F32(-0.1), 0.25, -0.42, 0.52] {
    radius = size * (0.3 - along.abs() * 0.28) * scene.between(0.8, 1.1)
    scene.add(:air, shapes.dab(at + vec2(along * size, -radius * 0.8), radius, style))
  }

  for row in 0..2 {
    middle = at + vec2(0.3, 0.14) * (F32(row) * size)
    scene.add(
      :air,
      shapes.sweep(middle - vec2(size, 0), middle + vec2(size, 0), 0.03, size * 0.1, style),
    )
  }
}

// A fair sky, with the sun at one side and clouds drifting across.
pub fn fair(edit scene: Sketch, sun_at: Vec2, sun_radius: F32) {
  wash(edit scene, :air, 0.34, 0.03)
  sun(edit scene, sun_at, sun_radius)
  for k in 0..3 {
    at = vec2(F32(k) * 48 + scene.between(22, 42), scene.between(14, 36))
    cloud(edit scene, at, scene.between(10, 18))
  }
}

// A sky that's washed over a solid ground to make it dark, and then pricked with stars.
pub fn night(edit scene: Sketch) {
  ground(edit scene, 0.85)
  wash(edit scene, :earth, 0.98, 0.62)
  scatter(edit scene, :leaf, 70, 62, 0.38, Style { tone: 0, nearness: -8.5 })
}

// A solid coat, which keeps the plaster from showing through a dark wash.
pub fn ground(edit scene: Sketch, tone: F32) {
  land.slope(edit scene, :earth, land.skyline(edit scene, -2, 0, 7), 150, tone, -10)
}

// Dots from the top of the wall down to `bottom`, for stars, snow or sparks.
pub fn scatter(edit scene: Sketch, coat: Coat, count: Size, bottom: F32, size: F32, style: Style) {
  for _ in 0..count {
    at = vec2(scene.between(6, sketch.width + 2), scene.between(1, bottom))
    scene.add(coat, shapes.dab(at, size * scene.between(0.45, 1.2), style))
  }
}

pub fn storm(edit scene: Sketch) {
  wash(edit scene, :air, 0.6, 0.1)
  for k in 0..5 {
    at = vec2(F32(k) * 29 + 24, scene.between(8, 17))
    cloud(edit scene, at, scene.between(19, 24), tone: scene.between(0.62, 0.9))
  }

  for _ in 0..70 {
    from = vec2(scene.between(10, sketch.width), scene.between(14, 72))
    style = Style { tone: scene.between(0, 0.6), nearness: -1 }
    scene.add(
      :leaf,
      shapes.sweep(from, from + vec2(-0.3, 1) * scene.between(5, 12), 0, 0.16, style),
    )
  }
}

pub fn lightning(edit scene: Sketch, from: Vec2, joints: Size) {
  var at = from
  for k in 0..joints {
    next = at + vec2(F32(k % 2 * 2 - 1) * scene.between(1.5, 6), scene.between(3, 8))
    radius = F32(joints - k) * 0.1
    scene.add(:accent, shapes.line(at, next, radius + 0.1, radius, Style { nearness: -7.2 }))
    at = next
  }
}

// Pterosaurs, in a line that rises away from the nearest.
pub fn flock(edit scene: Sketch, first: Vec2, count: Size, size: F32) {
  for k in 0..count {
    at = first + vec2(-2.3 * F32(k), scene.within(1.1) - 0.2 * F32(k)) * size
    place = Placement { at, scale: size / (1 + F32(k) * 0.22), angle: scene.within(0.25) }
    scene.add_animal(:leaf, place.marks(pterosaur(scene.between(-0.7, 0.1))))
  }
}

fn pterosaur(flap: F32) -> List<Mark> {
  style = Style { tone: 0.8, nearness: -5 }
  wing = vec3(0.14, 0.16, 0.005)
  [
    shapes.curve(Vec2.zero(), vec2(-0.45, -0.55), vec2(-1.35, flap), wing, style),
    shapes.curve(Vec2.zero(), vec2(0.3, -0.7), vec2(1.1, flap - 0.4), wing, style),
    shapes.sweep(vec2(-0.55, 0.25), vec2(0.5, -0.02), -0.08, 0.1, style),
    shapes.sweep(vec2(0.2, -0.2), vec2(1, 0.2), -0.08, 0.07, style),
  ]
}
