// The landscapes of the green age's own scenes. Their dinosaurs are already painted.
import shading { Vec2, direction, mix, vec2, vec3 }
import ../../art/shapes
import ../../art/sketch { Coat, Sketch }
import ../../rules/mark { Style }
import ../../scenery/land { Planting }
import ../../scenery/motion
import ../../scenery/plants
import ../../scenery/sky

const scrub = Planting { plant: :fern, count: 9, level: 77, height: 4, tone: 0.5, nearness: -3 }

// A dry lake bed, among mesas.
pub fn hunt(edit scene: Sketch) {
  motion.dust(edit scene, vec2(40, 87), -24)
  motion.dust(edit scene, vec2(104, 87), -18)
  motion.streaks(edit scene, vec2(34, 62), 14, 4)
  mesa(edit scene, :earth, vec2(42, 36), 12, 0.34, -6)
  mesa(edit scene, :earth, vec2(63, 42), 2.2, 0.34, -6.1)
  mesa(edit scene, :air, vec2(108, 52), 7, 0.26, -6.7)
  mesa(edit scene, :air, vec2(141, 44), 11, 0.36, -6.6)
  land.slope(edit scene, :earth, land.skyline(edit scene, 72, 1, 7), 50, 0.2, -4)
  land.slope(edit scene, :earth, land.skyline(edit scene, 92, 3, 7), 30, 0.34, -2)
  cracked_mud(edit scene)
  land.grow(edit scene, scrub)
  land.grow(edit scene, Planting {
    ..scrub.of_kind(:horsetail, 5, 11),
    level: 102,
    tone: 0.9,
    nearness: 3,
  })

  sky.flock(edit scene, vec2(62, 14), 3, 4)
  sky.wash(edit scene, :air, 0.44, 0.02)
  sky.sun(edit scene, vec2(96, 28), 11)
  sky.cloud(edit scene, vec2(114, 33), 15)
  sky.cloud(edit scene, vec2(40, 24), 13)
}

// A flat top, sheer sides with gullies down them, and a skirt of scree.
fn mesa(edit scene: Sketch, coat: Coat, top: Vec2, reach: F32, tone: F32, nearness: F32) {
  height = 74 - top.y
  side = [
    vec2(0, 0),
    vec2(0.4, 0),
    vec2(1.6, height * 0.5),
    vec2(5, height * 0.62),
    vec2(22, height),
  ]
  outline = side.reversed().map(at => top + vec2(-reach - at.x, at.y))
    + side.map(at => top + at + vec2(reach, 0))
  land.slope(edit scene, coat, outline, height * 2.4, tone, nearness)
  for k in 0..7 {
    lip = top + vec2(reach * (F32(k) / 3.4 - 0.9), scene.between(1, 3))
    foot = lip + vec2((lip.x - top.x) * 0.12, height * scene.between(0.3, 0.55))
    scene.add(coat, shapes.sweep(lip, foot, 0, 0.4, Style { tone: tone + 0.14, nearness }))
  }
}

fn cracked_mud(edit scene: Sketch) {
  for _ in 0..22 {
    fork = vec2(scene.between(12, 156), scene.between(92, 99))
    for k in 0..3 {
      end = fork + direction(F32(k) * 2.1 + scene.within(0.5)) * vec2(7, 2)
      scene.add(:earth, shapes.line(fork, end, 0.3, 0.08, Style { tone: 0.68, nearness: -1.5 }))
    }
  }
}

// One great tree, which stands above a rolling forest.
pub fn highest_leaves(edit scene: Sketch, mouth: Vec2) {
  great_tree(edit scene, mouth)
  land.slope(edit scene, :air, land.skyline(edit scene, 60, 20, 12), 40, 0.5, -7)
  for row in 0..2 {
    for k in 0..22 {
      at = vec2(9 + F32(k) * 7.2 + scene.within(2), 66 + F32(row) * 8 + scene.within(3))
      crown = Style {
        tone: 0.16 + F32(row) * 0.1 + scene.within(0.04),
        shade: -0.12,
        nearness: F32(row) - 6,
      }

      scene.add(:earth, shapes.dab(at, scene.between(4.5, 7), crown))
    }
  }

  land.slope(edit scene, :earth, land.skyline(edit scene, 79, 3, 7), 50, 0.22, -4)
  land.slope(edit scene, :earth, land.skyline(edit scene, 97, 5, 9), 34, 0.62, 2)
  land.grow(edit scene, Planting {
    ..scrub,
    count: 4,
    level: 89,
    height: 7,
    tone: 0.7,
    nearness: -0.7,
    from: 126,
    to: 146,
  })

  land.grow(edit scene, Planting { ..scrub, level: 102, height: 12, tone: 0.92, nearness: 3 })
  sky.flock(edit scene, vec2(70, 32), 2, 4)
  sky.wash(edit scene, :air, 0.36, 0.02)
  sky.sun(edit scene, vec2(46, 18), 8)
  sky.cloud(edit scene, vec2(40, 44), 14)
}

// Its boughs spread from the top like an umbrella's ribs, and one reaches the animal's mouth.
fn great_tree(edit scene: Sketch, mouth: Vec2) {
  (top, bark) = (vec2(124, 12), Style { tone: 0.7, shade: -0.12, nearness: -2.4 })
  scene.add(:leaf, shapes.curve(vec2(140, 82), vec2(130, 44), top, vec3(3.6, 2, 1.2), bark))
  for k in 0..9 {
    (side, tier) = (F32(k % 2 * 2 - 1), F32(k / 2))
    fork = top + vec2(tier * 0.9, 3 + tier * 5.5)
    tip = if k == 2 { mouth + vec2(6, 1) } else { fork + vec2(side * (9 + tier * 3.4), -7) }
    scene.add(
      :leaf,
      shapes.curve(fork, vec2(mix(fork.x, tip.x, 0.7), fork.y), tip, vec3(0.9, 0.6, 0.4), bark),
    )
    mass = Style { brush: :sponge, tone: 0.4, nearness: -2.6 }
    scene.add(:leaf, shapes.line(tip.mix(fork, 0.1), tip.mix(fork, 0.8) - vec2(0, 4), 7, 7, mass))
    for frond in 0..7 {
      end = tip + direction(F32(frond) * 0.62 - 3.45) * vec2(10, 7) * scene.between(0.85, 1.1)
      leaf = Style { brush: :comb, tone: scene.between(0.5, 0.72), nearness: -2.2 }
      scene.add(:leaf, shapes.sweep(tip, end, 0.1, 1.5, leaf))
    }

    scene.add(:accent, shapes.dab(tip + vec2(0, 1), 1.1, Style { nearness: -2.1 }))
  }

  for k in 0..3 {
    mouthful = Style { brush: :comb, tone: 0.62, nearness: 0.045 }
    end = mouth + direction(0.5 + F32(k) * 0.5) * 9
    scene.add(:leaf, shapes.sweep(mouth + vec2(-1.5, 1), end, 0.2, 1.3, mouthful))
  }

  for k in 0..10 {
    at = mouth + vec2(2 + scene.within(6), 14 + F32(k) * 4)
    scene.add(:accent, shapes.sweep(at, at + direction(scene.within(1.2)) * 3, 0.2, 0.55, Style {
      nearness: -1,
    }))
  }
}

// A canyon, under an arch of rock.
pub fn tail_spikes(edit scene: Sketch, hips: Vec2, tip: Vec2) {
  reach = (tip - hips).length()
  for k in 0..4 {
    lash = Style { tone: 0.55, nearness: -0.9 }
    motion.arc(
      edit scene,
      :accent,
      hips,
      reach + 2 - F32(k) * 4,
      (2.7 + F32(k) * 0.05, 3.45 - F32(k) * 0.08),
      0.6 - F32(k) * 0.08,
      lash,
    )
  }

  motion.dust(edit scene, vec2(38, 86), -16)
  arch(edit scene)
  land.slope(edit scene, :air, land.skyline(edit scene, 70, 22, 18), 34, 0.45, -7)
  land.plain(edit scene, 75)
  land.grow(edit scene, Planting {
    ..scrub.of_kind(:conifer, 16, 11),
    level: 75,
    tone: 0.36,
    nearness: -6.5,
  })

  land.boulders(edit scene, 10, 100, 6, 3)
  land.undergrowth(edit scene, :fern, 4)
  sky.wash(edit scene, :air, 0.4, 0.02)
  sky.sun(edit scene, vec2(36, 11), 6)
  sky.cloud(edit scene, vec2(92, 35), 11)
}

// It's laid up bed by bed. Each of the lower beds is in two parts, with the opening between them.
fn arch(edit scene: Sketch) {
  for bed in reverse 0..19 {
    y = 12 + F32(bed) * 3.6
    outer = min(36 + (F32(bed) * 150).sqrt(), 70) + scene.within(2.5)
    inner = min((F32(max(bed - 2, 0)) * 420).sqrt(), 54 + F32(bed) * 0.4) + scene.within(2.5)
    rock = Style {
      tone: 0.26 + F32(bed % 3) * 0.05 + scene.within(0.03),
      shade: -0.09,
      nearness: -6,
    }

    for side in [F32(-1), 1] {
      (from, to) = (vec2(86 + side * inner, y), vec2(86 + side * outer, y + scene.within(0.7)))
      scene.add(:earth, shapes.line(from, to, 2.3, 2.5, rock))
    }
  }

  for k in 0..14 {
    x = 54 + F32(k) * 4.9 + scene.within(2)
    needles = Style { tone: 0.66, nearness: -6.2 }
    scene.add_all(
      :leaf,
      plants.marks(:conifer, edit scene.chance, vec2(x, 11), scene.between(5, 11), needles),
    )
    vine = Style { brush: :comb, tone: 0.62, nearness: -5.8 }
    scene.add(:leaf, shapes.sweep(vec2(x, 13), vec2(x, scene.between(20, 31)), 0.05, 0.8, vine))
  }
}
