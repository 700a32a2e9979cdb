// What shows that something is moving.
import shading { Vec2, direction, mix, vec2, vec3 }
import ../art/shapes
import ../art/sketch { Coat, Sketch }
import ../rules/mark { Style }

// Billows that a foot has kicked up. They swell as they drift off by `drift`.
pub fn dust(edit scene: Sketch, foot: Vec2, drift: F32) {
  for k in 0..13 {
    age = F32(k) / 12
    radius = mix(1.1, 3.2, age) * scene.between(0.6, 1.1)
    at = foot + vec2(drift * age, -radius * (0.7 + F32(k % 2) * age * 1.3))
    scene.add(:earth, shapes.dab(at, radius, Style { tone: 0.03, shade: -0.04, nearness: -1.2 }))
  }

  for _ in 0..5 {
    clod = foot + vec2(drift * scene.between(0.1, 0.8), -scene.between(4, 12))
    scene.add(:earth, shapes.dab(clod, scene.between(0.3, 0.6), Style {
      tone: 0.75,
      nearness: -1.1,
    }))
  }
}

// Level streaks, which trail to the left of a place.
pub fn streaks(edit scene: Sketch, at: Vec2, height: F32, count: Size, tone: F32 = 0) {
  for k in 0..count {
    end = at + vec2(scene.within(5), height * F32(k) / F32(count))
    start = end - vec2(scene.between(12, 24), 0)
    scene.add(:leaf, shapes.sweep(start, end, 0, 0.36, Style { tone, nearness: -1.3 }))
  }
}

// An arc about a middle, from one angle to another.
pub fn arc(
  edit scene: Sketch,
  coat: Coat,
  middle: Vec2,
  reach: F32,
  turn: (F32, F32),
  radius: F32,
  style: Style,
) {
  (from, to) = (middle + direction(turn.0) * reach, middle + direction(turn.1) * reach)
  bow = ((turn.1 - turn.0) / 4).tan()
  scene.add(coat, shapes.sweep(from, to, bow, radius, style))
}

// The bright star where a blow lands.
pub fn clash(edit scene: Sketch, at: Vec2, size: F32) {
  for k in 0..9 {
    ray = direction(F32(k) * 0.7 + scene.within(0.1)) * (size * (1 - F32(k % 2) * 0.3))
    radii = vec3(0.2, 0.08, 0.005) * size
    scene.add(:accent, shapes.curve(at, at + ray * 0.5, at + ray, radii, Style { nearness: -0.15 }))
  }
}
