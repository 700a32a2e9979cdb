// Rivers, lakes and the sea.
import shading { vec2, vec3 }
import ../art/shapes
import ../art/sketch { Coat, Sketch }
import ../rules/mark { Style }
import ./land

// Still water from `level` down, with streaks of light on it.
pub fn calm(edit scene: Sketch, level: F32, tone: F32, nearness: F32) {
  land.slope(edit scene, :air, land.skyline(edit scene, level, 0.3, 5), 40, tone, nearness)
  for _ in 0..16 {
    from = vec2(scene.between(4, sketch.width - 12), level + scene.between(1, 14))
    to = from + vec2(scene.between(6, 18), 0)
    scene.add(:air, shapes.sweep(from, to, 0, 0.28, Style { tone: 0, nearness }))
  }
}

// A row of waves, each with a pale crest that curls over.
pub fn waves(edit scene: Sketch, coat: Coat, level: F32, height: F32, tone: F32, nearness: F32) {
  shift = scene.between(-16, 0)
  swell = List.filled_by(18, k => {
    x = F32(k) * 11 + shift + scene.within(2)
    vec2(x, level - F32(k % 2) * height * scene.between(1.3, 2.4))
  })

  land.slope(edit scene, coat, swell, 26, tone, nearness)
  for k in 1..swell.size - 2 by 2 {
    crest = vec2(swell[k].x, level + (swell[k].y - level) * 0.75)
    (from, to) = (crest + vec2(-9, height * 0.75), crest + vec2(4, height * 0.1))
    foam = Style { tone: 0, nearness: nearness + 0.01 }
    (via, spray) = (crest - vec2(1, height * 0.25), Style { ..foam, brush: :sponge })
    scene.add(:leaf, shapes.curve(from, via, to, vec3(0.01, 0.2, 0.1) * height, foam))
    scene.add(:leaf, shapes.line(crest, to + vec2(2, 1), height * 0.3, height * 0.6, spray))
  }
}
