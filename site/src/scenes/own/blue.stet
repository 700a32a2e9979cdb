// The landscapes of the blue age's own scenes.
import shading { Vec2, Vec3, direction, mix, sin, vec2, vec3 }
import ../../art/shapes
import ../../art/sketch { Coat, Sketch }
import ../../rules/mark { Style }
import ../../scenery/land { Planting }
import ../../scenery/motion
import ../../scenery/sky

const firs = Planting { plant: :conifer, count: 14, level: 70, height: 8, tone: 0.4, nearness: -5 }

// Badlands, seen from above, so that the whole ring shows with the young inside it.
pub fn horn_wall(edit scene: Sketch) {
  land.slope(edit scene, :air, land.skyline(edit scene, 40, 14, 14), 30, 0.55, -7)
  land.slope(edit scene, :earth, land.skyline(edit scene, 41, 2, 7), 150, 0.17, -5)
  land.slope(edit scene, :earth, land.skyline(edit scene, 98, 5, 9), 34, 0.6, 2)
  for top in [vec2(12, 26), vec2(26, 16), vec2(130, 16), vec2(146, 24)] {
    hoodoo(edit scene, top + vec2(0, scene.within(2)))
  }

  // They've trampled a pale circle.
  for k in 0..15 {
    across = (F32(k) - 7) / 7.4
    (middle, reach) =
      (vec2(80, 71 + across * 21), vec2((1 - across * across).sqrt() * 58 + scene.within(3), 0))
    trampled = Style { tone: scene.between(0.02, 0.07), nearness: -4 }
    scene.add(:earth, shapes.line(middle - reach, middle + reach, 1.8, 1.8, trampled))
  }

  land.grow(edit scene, Planting { ..firs.of_kind(:fern, 4, 6), level: 52, from: 10, to: 34 })
  land.grow(edit scene, Planting { ..firs.of_kind(:fern, 3, 6), level: 50, from: 132 })
  land.boulders(edit scene, 12, 100, 4.5, 3)
  sky.wash(edit scene, :air, 0.5, 0)
  sky.sun(edit scene, vec2(80, 17), 10)
  sky.cloud(edit scene, vec2(58, 12), 12)
  sky.cloud(edit scene, vec2(102, 19), 12)
}

// A stack of soft beds, under a hard cap.
fn hoodoo(edit scene: Sketch, top: Vec2) {
  for k in reverse 0..12 {
    down = F32(k) / 11
    reach = if k == 0 { 3.6 } else { 0.4 + down * down * 5 + scene.within(0.5) }
    at = vec2(top.x + scene.within(0.4), mix(top.y, 42, down))
    bed = Style {
      tone: if k == 0 { 0.45 } else { 0.2 + F32(k % 3) * 0.05 },
      shade: -0.08,
      nearness: -4.8,
    }

    scene.add(:earth, shapes.line(at - vec2(reach, 0), at + vec2(reach, 0), 1.5, 1.5, bed))
  }
}

// Two crags, with ridge upon ridge going down into the mist between them.
pub fn call(edit scene: Sketch, mouth: Vec2, answers: [Vec2]) {
  for k in 0..5 {
    ripple(edit scene, mouth, -0.2, 5 + F32(k) * 5.5, 0.75 - F32(k) * 0.07)
  }

  for answer in answers {
    for k in 0..3 { ripple(edit scene, answer, 3.5, 2.2 + F32(k) * 2.2, 0.32) }
  }

  for row in 0..4 {
    (level, nearness) = (56 + F32(row) * 12.5, F32(row) - 7.5)
    ridge = List.filled_by(13, k => {
      x = F32(k) * 14.6
      vec2(x, level + 4 - (x - 96 - F32(row % 2) * 14).abs().sqrt() * 1.7 + scene.within(3))
    })

    coat: Coat = if row < 2 { :air } else { :earth }
    land.slope(edit scene, coat, ridge, 44, [F32(0.42), 0.62, 0.3, 0.42][row], nearness)
    mist(edit scene, level + 6, nearness + 0.5)
  }

  for level in [F32(78), 93] {
    haze = Style { brush: :wash, tone: 0, nearness: -1.5 }
    scene.add(:earth, shapes.sweep(vec2(76, level + 2), vec2(170, level - 2), 0.02, 6, haze))
  }

  crag(edit scene, 2, 82, 86)
  crag(edit scene, 110, 158, 62)
  land.grow(edit scene, Planting {
    ..firs,
    count: 7,
    level: 104,
    height: 17,
    tone: 0.62,
    nearness: -2,
    from: 86,
    to: 106,
  })

  land.grow(edit scene, Planting {
    ..firs,
    count: 3,
    level: 86,
    height: 26,
    tone: 0.5,
    nearness: -2.5,
    to: 26,
  })

  land.grow(edit scene, Planting {
    ..firs,
    count: 6,
    level: 106,
    height: 26,
    tone: 0.95,
    nearness: 3,
    from: 124,
  })

  sky.wash(edit scene, :air, 0.4, 0)
  for row in 0..2 {
    dawn = Style { brush: :wash, tone: 0.14, nearness: -8.5 }
    scene.add(
      :accent,
      shapes.line(vec2(-8, 44 + F32(row) * 8), vec2(170, 44 + F32(row) * 8), 9, 9, dawn),
    )
  }

  sky.cloud(edit scene, vec2(44, 14), 14)
  sky.cloud(edit scene, vec2(124, 12), 11)
}

// One wave of a call, as it spreads from a mouth.
fn ripple(edit scene: Sketch, mouth: Vec2, heading: F32, reach: F32, radius: F32) {
  style = Style { tone: 0.55, nearness: -0.15 }
  motion.arc(edit scene, :accent, mouth, reach, (heading - 0.55, heading + 0.55), radius, style)
}

fn mist(edit scene: Sketch, level: F32, nearness: F32) {
  for k in 0..7 {
    from = vec2(F32(k) * 19 + scene.within(6), level + scene.within(3.5))
    to = from + vec2(scene.between(34, 48), 0)
    scene.add(:earth, shapes.sweep(from, to, 0.02, scene.between(1.4, 2.4), Style {
      tone: 0,
      nearness,
    }))
  }
}

// A level top, on slabs that lean away from the middle.
fn crag(edit scene: Sketch, left: F32, right: F32, top: F32) {
  count = ((right - left) / 4.5).to_int_clamped()
  for k in 0..=count {
    x = mix(left, right, F32(k) / F32(count))
    slab = Style { tone: scene.between(0.42, 0.56), shade: 0.14, nearness: -1.8 }
    foot = vec2(x + (x - (left + right) / 2) * 0.1, 102)
    scene.add(:earth, shapes.line(vec2(x, top + 2), foot, 2.8, 3.4, slab))
  }

  turf = Style { tone: 0.22, shade: -0.1, nearness: -1.7 }
  scene.add(:earth, shapes.line(vec2(left - 1, top), vec2(right + 1, top), 2, 1.8, turf))
}

// Wet flats after a shower, under a rainbow.
pub fn race(edit scene: Sketch) {
  motion.dust(edit scene, vec2(80, 87), -16)
  motion.dust(edit scene, vec2(28, 87), -14)
  motion.streaks(edit scene, vec2(58, 36), 10, 3, tone: 0.3)
  motion.streaks(edit scene, vec2(72, 54), 8, 3, tone: 0.3)
  for k, coat in [Coat.accent, :accent, :air, :leaf] {
    band = Style { tone: [F32(0.5), 0.2, 0.5, 0.3][k], nearness: -7.5 }
    bow = List.filled_by(9, joint => {
      Vec3.of(vec2(88, 84) + direction(3.1 + F32(joint) * 0.4) * (74 - F32(k) * 3), 1.7)
    })

    scene.add_all(coat, shapes.chain(bow, band))
  }

  land.slope(edit scene, :air, land.skyline(edit scene, 71, 7, 9), 30, 0.55, -6)
  land.slope(edit scene, :earth, land.skyline(edit scene, 71, 0.5, 7), 90, 0.14, -4)
  for k in 0..30 {
    near = F32(k) / 29
    from = vec2(scene.between(4, 126), 73 + near * 26)
    pool = Style { tone: scene.between(0.3, 0.6), shade: 0.1, nearness: -3 }
    scene.add(
      :air,
      shapes.sweep(from, from + vec2(mix(16, 36, near), 0), 0, mix(0.25, 1.1, near), pool),
    )
  }

  // The wind of their passing lays the rushes flat.
  for k in 0..60 {
    root = vec2(12 + F32(k) * 2.5 + scene.within(1), 101)
    height = scene.between(5, 8) + sin(F32(k) * 0.6) * 3
    rush = Style { tone: scene.between(0.6, 0.95), nearness: 3 }
    scene.add(
      :leaf,
      shapes.curve(
        root,
        root - vec2(0, height),
        root + vec2(height, -height),
        vec3(0.7, 0.4, 0.05),
        rush,
      ),
    )
  }

  sky.wash(edit scene, :air, 0.36, 0)
  sky.cloud(edit scene, vec2(38, 18), 17)
  sky.cloud(edit scene, vec2(96, 30), 11)
}
