// The landscapes of the red age's own scenes. Its water is never red, which would look like blood.
import shading { Vec2, direction, mix, sin, vec2, vec3 }
import ../../art/shapes
import ../../art/sketch { Sketch }
import ../../figures/fish
import ../../figures/pose { Placement }
import ../../rules/mark { Mark, Style }
import ../../scenery/land { Planting }
import ../../scenery/sky

const palms = Planting {
  plant: :tree_fern,
  count: 3,
  level: 66,
  height: 34,
  tone: 0.4,
  nearness: -3.5,
}

// A marsh at dawn, with a stream that winds between the calf's guardian and the hunter.
pub fn guarding(edit scene: Sketch) {
  land.slope(edit scene, :air, land.skyline(edit scene, 69, 9, 12), 30, 0.6, -6)
  land.slope(edit scene, :earth, land.skyline(edit scene, 68, 1, 7), 50, 0.18, -5)
  land.slope(edit scene, :earth, land.skyline(edit scene, 80, 3, 7), 60, 0.26, -4)
  land.slope(edit scene, :earth, land.skyline(edit scene, 97, 4, 9), 34, 0.56, -3)
  for k in 0..24 {
    near = F32(k) / 23
    at = vec2(100 + sin(near * 9) * mix(5, 11, near), 68.3 + near * (14 + near * 17))
    reach = vec2(mix(5, 20, near), 0)
    glow = Style { tone: scene.between(0.1, 0.3), nearness: -2.5 }
    scene.add(:accent, shapes.sweep(at - reach, at + reach, 0, mix(0.5, 1.5, near), glow))
  }

  land.grow(edit scene, Planting { ..palms, level: 67, height: 44, from: 22, to: 56 })
  land.grow(edit scene, Planting { ..palms, level: 70, height: 34, from: 128, to: 154 })
  for x in [F32(80), 142] { reeds(edit scene, vec2(x, 74), 8, 0.42, -3) }
  for x in [F32(56), 68, 79, 128, 139, 151] {
    reeds(edit scene, vec2(x, 102), scene.between(11, 16), 0.9, 3)
  }

  sky.flock(edit scene, vec2(128, 14), 3, 3.6)
  sky.wash(edit scene, :air, 0.56, 0)
  sky.sun(edit scene, vec2(78, 22), 10)
  sky.cloud(edit scene, vec2(94, 29), 17)
  sky.cloud(edit scene, vec2(50, 14), 13)
}

fn reeds(edit scene: Sketch, root: Vec2, height: F32, tone: F32, nearness: F32) {
  style = Style { tone, nearness }
  for k in 0..7 {
    lean = (F32(k) - 3) * 0.16 + scene.within(0.06)
    base = root + vec2(F32(k) - 3, 0)
    tip = base + vec2(lean, -scene.between(0.7, 1)) * height
    scene.add(
      :leaf,
      shapes.curve(base, base - vec2(0, height / 2), tip, vec3(0.45, 0.3, 0.08), style),
    )
    if k % 2 == 1 {
      scene.add(:leaf, shapes.line(tip, tip.mix(base, 0.2), 0.55, 0.6, style))
    }
  }
}

const surface: F32 = 71

// A mangrove creek, which is cut open to show what's under the water.
pub fn fishing(edit scene: Sketch, mouth: Vec2) {
  // The catch is held by its tail, and hangs clear of the jaws.
  fish.paint(edit scene, Placement { at: mouth + vec2(-2, 5), scale: 1.4, angle: 1.45 }, 1.2, 0.04)
  for k, at in [
    vec2(24, 79), vec2(30, 91), vec2(104, 80), vec2(118, 91), vec2(130, 80), vec2(145, 88),
  ] {
    place = Placement {
      at,
      scale: scene.between(0.6, 0.8),
      facing: (at.x - 76).sign(),
      angle: scene.within(0.25),
    }

    fish.paint(edit scene, place, F32(k % 3) - 1, 2)
    for rise in 1..=3 {
      bubble = place.point(vec2(8 + scene.within(1), F32(rise) * -2.6))
      scene.add(:leaf, shapes.dab(bubble, 0.25 + F32(rise) * 0.1, Style { tone: 0, nearness: 2 }))
    }
  }

  for _ in 0..12 {
    drop = mouth + vec2(scene.within(9), scene.between(19, 30))
    scene.add(:leaf, shapes.line(drop, drop + vec2(0, 1.5), 0.1, 0.5, Style {
      tone: 0,
      nearness: -1,
    }))
  }

  for at in [vec2(36, 34), vec2(16, 50), vec2(146, 44)] { mangrove(edit scene, at) }
  land.slope(edit scene, :earth, land.skyline(edit scene, 66, 9, 16), 30, 0.24, -6)
  creek(edit scene)
  sky.wash(edit scene, :air, 0.42, 0.04)
  sky.sun(edit scene, vec2(52, 14), 7)
  sky.cloud(edit scene, vec2(98, 15), 15)
}

// A round crown, on roots that arch down into the water.
fn mangrove(edit scene: Sketch, crown: Vec2) {
  (height, wood) = (surface - crown.y, Style { tone: 0.42, nearness: -4.5 })
  knee = crown + vec2(scene.within(2), height * 0.6)
  scene.add(:leaf, shapes.line(crown, knee, height * 0.025, height * 0.04, wood))
  for k in 0..6 {
    spread = (F32(k) - 2.5) * height * 0.13
    foot = vec2(knee.x + spread, surface + 1)
    scene.add(:leaf, shapes.curve(knee, knee + vec2(spread, 0), foot, vec3(0.6, 0.45, 0.35), wood))
    at = crown + direction(F32(k) * 0.62 - 3.12) * vec2(0.26, 0.16) * height
    leaves = Style { brush: :sponge, tone: scene.between(0.3, 0.46), nearness: -4.4 }
    scene.add(:leaf, shapes.line(at, at.mix(crown, 0.6), height * 0.17, height * 0.17, leaves))
    scene.add(:leaf, shapes.line(at, crown, height * 0.1, height * 0.07, Style {
      tone: 0.26,
      nearness: -4.6,
    }))
  }
}

// The water is painted behind the legs, with only ripples in front, so that they show through it.
fn creek(edit scene: Sketch) {
  land.slope(edit scene, :air, land.skyline(edit scene, surface, 0.3, 5), 110, 0.56, -3)
  sandbar = [vec2(30, 101), vec2(44, 90), vec2(54, 85), vec2(80, 85), vec2(94, 92), vec2(112, 101)]
  land.slope(edit scene, :air, sandbar, 50, 0.24, -2)
  for k in 0..5 {
    from = vec2(52 + scene.within(8), surface + 2 + F32(k) * 2.6 + scene.within(0.6))
    ripple = Style { tone: scene.between(0.36, 0.5), nearness: 1 }
    scene.add(:air, shapes.sweep(from, from + vec2(30, 0), 0.01, 0.3, ripple))
  }

  for _ in 0..26 {
    from = vec2(scene.between(6, 146), scene.between(surface + 2, 98))
    scene.add(:air, shapes.sweep(from, from + vec2(scene.between(8, 18), 0), 0.03, 0.35, Style {
      tone: 0.3,
      nearness: -2.5,
    }))
  }

  for k in 0..16 {
    from = vec2(F32(k) * 9.5 + 4, surface + scene.within(0.6))
    scene.add(:leaf, shapes.sweep(from, from + vec2(13, 0), -0.07, 0.45, Style {
      tone: 0,
      nearness: 1.5,
    }))
  }

  land.boulders(edit scene, 14, 101, 3, 3)
  land.grow(edit scene, Planting {
    ..palms.of_kind(:horsetail, 6, 14),
    level: 101,
    tone: 0.78,
    nearness: 1.8,
  })
}

// A ginkgo on rolling downs, in the fall.
pub fn two_legs(edit scene: Sketch, forefoot: Vec2) {
  ginkgo(edit scene, forefoot)
  for row in 0..3 {
    level = 58 + F32(row) * 11
    downs = List.filled_by(
      9,
      k => vec2(F32(k) * 22, level + sin(F32(k) * 0.9 + F32(row) * 2.2) * (7 - F32(row) * 2.5)),
    )
    land.slope(
      edit scene,
      if row == 0 { :air } else { :earth },
      downs,
      60,
      0.56 - F32(min(row, 1)) * 0.42 + F32(row) * 0.07,
      F32(row) - 6,
    )
    if row == 2 { continue }
    for k in 0..7 {
      root = downs[k].mix(downs[k + 1], scene.between(0.4, 1)) + vec2(0, 3)
      tip = root - vec2(0, scene.between(10, 15) + F32(row) * 4)
      crown = Style { tone: 0.32 + F32(row) * 0.08, shade: 0.1, nearness: F32(row) - 5.5 }
      scene.add(:leaf, shapes.line(root, tip.mix(root, 0.5), 0.4, 0.3, crown))
      scene.add(:leaf, shapes.sweep(root - vec2(0, 2.5), tip, 0, 2.4 + F32(row) * 0.6, crown))
    }
  }

  land.slope(edit scene, :earth, land.skyline(edit scene, 96, 5, 9), 34, 0.62, 2)
  land.grow(edit scene, Planting {
    ..palms.of_kind(:fern, 9, 10),
    level: 102,
    tone: 0.92,
    nearness: 3,
  })

  sky.wash(edit scene, :air, 0.44, 0.02)
  sky.cloud(edit scene, vec2(40, 18), 15)
  sky.cloud(edit scene, vec2(30, 38), 10)
}

fn ginkgo(edit scene: Sketch, forefoot: Vec2) {
  bark = Style { tone: 0.7, shade: -0.12, nearness: -1.5 }
  trunk = shapes.curve(vec2(138, 85), vec2(131, 50), vec2(135, 4), vec3(4.4, 2.6, 1.2), bark)
  scene.add(:leaf, Mark { ..trunk, joins_previous: true })
  for k in 0..8 {
    (fork, side) = (trunk.point(0.74 + F32(k) * 0.035), F32(k % 2 * 2 - 1))
    tip = fork + vec2(side * (20 - F32(k) * 1.8), F32(k) * 0.9 - 13)
    scene.add(
      :leaf,
      shapes.curve(fork, fork.mix(tip, 0.6) + vec2(0, 3), tip, vec3(0.8, 0.5, 0.25), bark),
    )
    for turn in [F32(-0.5), 0.6] {
      leaf(edit scene, tip, vec2(side * 3.4, 0).rotate(direction(turn * side)))
    }

    for at in [tip, tip.mix(fork, 0.5)] {
      crown = Style { tone: scene.between(0.55, 0.72), shade: -0.08, nearness: -1.6 }
      scene.add(:air, shapes.dab(at, scene.between(5.5, 8), crown))
    }
  }

  // The bough would spring back up, but for the forefeet that are hooked over it.
  bough = shapes.curve(
    trunk.point(0.5),
    vec2(forefoot.x + 8, -1),
    forefoot + vec2(-5, 15),
    vec3(1.9, 1.1, 0.6),
    bark,
  )
  scene.add(:leaf, bough)
  for k in 0..15 {
    t = 0.18 + F32(k) * 0.04
    outward = bough.heading(t).rotate(direction(F32(k % 2 * 2 - 1) * scene.between(0.8, 1.2)))
    leaf(edit scene, bough.point(t), outward * scene.between(4, 5.5))
  }

  for k in 0..3 {
    leaf(edit scene, bough.to, direction(1 + F32(k) * 0.75) * 4.5)
  }

  for k in 0..7 {
    falling = vec2(forefoot.x + 18 + scene.within(8), forefoot.y + 8 + F32(k) * 6)
    leaf(edit scene, falling, direction(scene.within(3)) * 2.4)
  }
}

// It widens from its stalk, and has a dark edge to stand out against the sky.
fn leaf(edit scene: Sketch, stalk: Vec2, span: Vec2) {
  (edge, gold) =
    (Style { tone: 0.66, nearness: -1.4 }, Style { tone: scene.between(0.4, 0.6), nearness: -1.3 })
  blade = shapes.curve(
    stalk,
    stalk + span * 0.5,
    stalk + span,
    vec3(0.2, 0.3, span.length() * 0.42),
    edge,
  )
  scene.add(:leaf, blade)
  scene.add(:accent, Mark {
    ..blade,
    from: blade.point(0.3),
    radii: blade.radii * 0.8,
    style: gold,
  })
}
