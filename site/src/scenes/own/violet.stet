// The landscapes of the violet age's own scenes.
import shading { Vec2, direction, mix, vec2, vec3 }
import ../../art/shapes
import ../../art/sketch { Sketch }
import ../../rules/mark { Mark, Style }
import ../../scenery/land { Planting }
import ../../scenery/motion
import ../../scenery/sky
import ../../scenery/water

const firs = Planting { plant: :conifer, count: 18, level: 73, height: 13, tone: 0.3, nearness: -5 }

// The edge of a thick wood, and a sunny clearing.
pub fn ambush(edit scene: Sketch) {
  wood(edit scene)

  // A bough has snapped off, and leaves are flying.
  (bark, snap) = (Style { tone: 0.62, nearness: -1 }, vec2(66, 34))
  scene.add(:leaf, shapes.line(snap + vec2(2, -2), snap + vec2(22, -14), 1, 0.4, bark))
  for k in 0..6 {
    fork = snap + vec2(10, -7) + vec2(2.4, -1.4) * F32(k)
    tip = fork + direction(F32(k % 2) * 1.7 - 1.4) * 9
    scene.add(:leaf, shapes.sweep(fork, tip, 0.1, 1.5, Style { ..bark, brush: :comb }))
  }

  for k in 0..26 {
    outward = direction(scene.between(-0.75, -0.1))
    at = vec2(56, 40) + outward * scene.between(22, 66)
    leaf =
      shapes.sweep(at, at + outward.rotate(direction(scene.within(0.7))) * 3.6, 0.15, 0.7, bark)
    scene.add(if k % 3 == 0 { :accent } else { :leaf }, leaf)
  }

  motion.dust(edit scene, vec2(62, 87), -20)
  land.slope(edit scene, :air, land.skyline(edit scene, 68, 16, 12), 30, 0.5, -6.5)
  land.plain(edit scene, 73)
  land.grow(edit scene, Planting { ..firs, from: 64 })
  land.grow(edit scene, Planting {
    ..firs.of_kind(:fern, 8, 9),
    level: 82,
    tone: 0.5,
    nearness: -1.8,
    to: 58,
  })

  land.grow(edit scene, Planting {
    ..firs.of_kind(:fern, 9, 12),
    level: 102,
    tone: 0.92,
    nearness: 3,
  })

  sky.flock(edit scene, vec2(128, 12), 3, 4)
  sky.wash(edit scene, :air, 0.4, 0)
  sky.sun(edit scene, vec2(128, 34), 7)
}

// Its nearest trunks stand in front of the tail, which hasn't yet come out. It starts clear of the
// join, where so much dark paint would show through the scene before.
fn wood(edit scene: Sketch) {
  for k in 0..22 {
    (x, row) = (16 + F32(k % 11) * 4.2 + scene.within(1.5), F32(k / 11))
    trunk = Style { tone: 0.3 + row * 0.16, shade: 0.08, nearness: row - 3.8 }
    radius = scene.between(1.6, 2.6) - row * 0.7
    root = vec2(x, 76 + row * 4)
    scene.add(:leaf, Mark {
      ..shapes.line(root, vec2(x + scene.within(4), 6), radius, radius * 0.7, trunk),
      joins_previous: true,
    })
  }

  for k in 0..30 {
    row = F32(k / 10)
    at = vec2(20 + F32(k % 10) * (5.4 - row * 0.8), row * 9 + scene.within(3))
    boughs = Style { tone: scene.between(0.4, 0.6), shade: -0.1, nearness: -2.5 }
    scene.add(:leaf, shapes.dab(at, scene.between(5, 7.5), boughs))
    scene.add(:leaf, shapes.dab(at + vec2(2, 2), 9, Style {
      ..boughs,
      brush: :sponge,
      nearness: -2.4 - row * 0.01,
    }))
  }

  for x in [F32(16), 24] {
    trunk = Style { tone: 0.66, shade: 0.14, nearness: 1 }
    scene.add(
      :leaf,
      shapes.curve(vec2(x, 94), vec2(x + 2, 50), vec2(x - 2, -2), vec3(2.6, 1.6, 1.4), trunk),
    )
  }
}

// A dusty pass between two peaks, where the light comes down through a gap in the clouds.
pub fn locked_horns(edit scene: Sketch) {
  (meeting, sun) = (vec2(84, 62), vec2(84, 15))
  for k in 0..6 {
    beam = Style { brush: :wash, tone: 0.14, nearness: -8.4 }
    scene.add(:accent, shapes.line(sun, vec2(34 + F32(k) * 20, 76), 1.5, scene.between(5, 8), beam))
  }

  for side in [F32(-1), 1] {
    peak = [
      vec2(6, 12), vec2(24, -2), vec2(36, -14), vec2(44, -17), vec2(54, -40), vec2(62, -30),
      vec2(70, -27), vec2(86, -12),
    ]
    outline = peak.map(at => meeting + vec2(at.x * side, at.y + scene.within(2)))
    land.slope(
      edit scene,
      :air,
      if side < 0 { outline.reversed() } else { outline },
      110,
      0.6,
      -6.5,
    )
  }

  land.plain(edit scene, 73)
  land.grow(edit scene, Planting {
    ..firs.of_kind(:tree_fern, 3, 40),
    tone: 0.5,
    from: 130,
    to: 156,
  })

  motion.dust(edit scene, vec2(32, 87), -20)
  motion.dust(edit scene, vec2(132, 87), 20)
  for k in 0..8 {
    (side, y) = (F32(k % 2 * 2 - 1), 88 + F32(k / 2) * 1.2)
    from = vec2(84 + side * scene.between(22, 40), y)
    scene.add(:earth, shapes.sweep(from, from + vec2(side * 18, 0.6), 0, 0.35, Style {
      tone: 0.7,
      nearness: -1,
    }))
  }

  land.boulders(edit scene, 9, 100, 5, 3)
  sky.wash(edit scene, :air, 0.66, 0.14)
  sky.sun(edit scene, sun, 8)
  for at in [vec2(42, 13), vec2(126, 12), vec2(60, 21), vec2(108, 23)] {
    sky.cloud(edit scene, at, scene.between(17, 21))
  }
}

// A basin of geysers and steaming pools.
pub fn club(edit scene: Sketch, hips: Vec2, club_at: Vec2) {
  reach = (club_at - hips).length()
  for k in 0..3 {
    lash = Style { tone: 0.55, nearness: -0.15 }
    motion.arc(
      edit scene,
      :accent,
      hips,
      reach - 3 - F32(k) * 4,
      (3.12, 3.48 - F32(k) * 0.02),
      0.55,
      lash,
    )
  }

  motion.clash(edit scene, club_at + vec2(-1, 0), 9.5)
  geyser(edit scene, vec2(120, 44), 36)
  geyser(edit scene, vec2(98, 45), 20)
  land.slope(edit scene, :air, land.skyline(edit scene, 47, 16, 14), 60, 0.66, -7)
  land.grow(edit scene, Planting {
    ..firs,
    count: 12,
    level: 48,
    tone: 0.4,
    nearness: -6.5,
    to: 60,
  })

  // The ground comes down in terraces, each with a pool behind its lip.
  for step in 0..4 {
    (level, nearness) = (47 + F32(step) * 9.5, F32(step) * 0.4 - 5)
    land.slope(
      edit scene,
      :earth,
      land.skyline(edit scene, level + 1, 3, 9),
      70,
      0.24 - F32(step) * 0.02,
      nearness,
    )
    for k in 0..3 {
      from = vec2(F32(k) * 48 + scene.between(6, 24), level + scene.between(3, 4.5))
      pool = Style { tone: 0.2, shade: 0.15, nearness }
      scene.add(:air, shapes.sweep(from, from + vec2(scene.between(22, 34), 0), 0, 1.2, pool))
    }
  }

  hot_spring(edit scene)
  sky.wash(edit scene, :air, 0.56, 0.24)
  sky.sun(edit scene, vec2(58, 15), 7)
}

fn geyser(edit scene: Sketch, vent: Vec2, height: F32) {
  for k in 0..14 {
    risen = 0.35 + F32(k) * 0.05
    at = vent + vec2(scene.within(0.17) * risen, -risen) * height
    steam = Style { tone: 0, shade: -0.06, nearness: -6 }
    scene.add(:air, shapes.dab(at, height * risen * scene.between(0.09, 0.15), steam))
  }

  for k in 0..5 {
    top = vent + vec2((F32(k) - 2) * 0.045, -scene.between(0.5, 0.8)) * height
    scene.add(:leaf, shapes.sweep(vent, top, 0, height * 0.02, Style {
      tone: F32(k % 2) * 0.1,
      nearness: -5.8,
    }))
  }

  for k in reverse 0..3 {
    (at, spread) = (vent + vec2(0, F32(k) * 1.8), vec2(height * 0.05 + F32(k) * 3, 0))
    scene.add(:earth, shapes.line(at - spread, at + spread, 1.2, 1.2, Style {
      tone: 0.34,
      shade: -0.12,
      nearness: -3,
    }))
  }
}

// It has a crust of sulfur along its edge.
fn hot_spring(edit scene: Sketch) {
  water.calm(edit scene, 91, 0.34, 1)
  for k in 0..15 {
    from = vec2(F32(k) * 10 + 3, 90.8 + scene.within(0.6))
    crust = Style { tone: scene.between(0.3, 0.55), nearness: 1.1 }
    scene.add(:accent, shapes.sweep(from, from + vec2(17, 0), 0.02, scene.between(0.6, 1.1), crust))
  }

  land.boulders(edit scene, 7, 101, 4.5, 3)
}
