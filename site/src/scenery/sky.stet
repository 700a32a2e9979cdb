// The sky, and what's in it.
import shading { Vec2, direction, mix, vec2, vec3 }
import ../art/shapes
import ../art/sketch { Coat, Sketch }
import ../rules/mark { Style }

// Long washes, which change from one tone at the top of the wall to another at the horizon.
pub fn wash(edit scene: Sketch, coat: Coat, top_tone: F32, low_tone: F32) {
  for row in 0..8 {
    for column in 0..3 {
      from = vec2(F32(column) * 58 - scene.between(4, 16), F32(row) * 9.5 + scene.within(2))
      to = from + vec2(82, scene.within(3))
      style = Style { brush: :wash, tone: mix(top_tone, low_tone, F32(row) / 7), nearness: -9 }
      via = from.mix(to, 0.5) + vec2(0, scene.within(4))
      scene.add(coat, shapes.curve(from, via, to, vec3(7, 10, 7), style))
    }
  }
}

// A disc in a broken halo.
pub fn sun(edit scene: Sketch, at: Vec2, radius: F32, tone: F32 = 0.5) {
  scene.add(:accent, shapes.dab(at, radius, Style { tone, shade: -0.08, nearness: -8 }))
  for k in 0..16 {
    (angle, reach) = (F32(k) * 2.4, radius * (1.18 + F32(k) * 0.04))
    (from, to) = (at + direction(angle) * reach, at + direction(angle + 0.8) * reach)
    scene.add(:accent, shapes.sweep(from, to, 0.21, 0.28, Style { tone: tone * 0.6, nearness: -8 }))
  }
}

// A bank of cloud, with billows on top and a flat underside.
pub fn cloud(edit scene: Sketch, at: Vec2, size: F32, tone: F32 = 0) {
  style = Style { tone, shade: -0.07, nearness: -7 }
  for along in [F32(-0.1), 0.25, -0.42, 0.52] {
    radius = size * (0.3 - along.abs() * 0.28) * scene.between(0.8, 1.1)
    scene.add(:air, shapes.dab(at + vec2(along * size, -radius * 0.8), radius, style))
  }

  for row in 0..2 {
    middle = at + vec2(0.3, 0.14) * (F32(row) * size)
    scene.add(
      :air,
      shapes.sweep(middle - vec2(size, 0), middle + vec2(size, 0), 0.03, size * 0.1, style),
    )
  }
}
