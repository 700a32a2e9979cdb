// The landscapes of the green age's own scenes. Their dinosaurs are already painted.
import shading { Vec2, direction, mix, vec2, vec3 }
import ../../art/shapes
import ../../art/sketch { Coat, Sketch }
import ../../rules/mark { Mark, Style }
import ../../scenery/land { Planting }
import ../../scenery/motion
import ../../scenery/plants
import ../../scenery/sky

const scrub = Planting { plant: :fern, count: 9, level: 77, height: 4, tone: 0.5, nearness: -3 }

// A dry lake bed, among mesas.
pub fn hunt(edit scene: Sketch) {
  motion.dust(edit scene, vec2(40, 87), -24)
  motion.dust(edit scene, vec2(104, 87), -18)
  motion.streaks(edit scene, vec2(34, 62), 14, 4)
  mesa(edit scene, :earth, vec2(42, 36), 12, 0.34, -6)
  mesa(edit scene, :earth, vec2(63, 42), 2.2, 0.34, -6.1)
  mesa(edit scene, :air, vec2(108, 52), 7, 0.26, -6.7)
  mesa(edit scene, :air, vec2(141, 44), 11, 0.36, -6.6)
  land.slope(edit scene, :earth, land.skyline(edit scene, 72, 1, 7), 50, 0.2, -4)
  land.slope(edit scene, :earth, land.skyline(edit scene, 92, 3, 7), 30, 0.34, -2)
  cracked_mud(edit scene)
  land.grow(edit scene, scrub)
  land.grow(edit scene, Planting {
    ..scrub.of_kind(:horsetail, 5, 11),
    level: 102,
    tone: 0.9,
    nearness: 3,
  })

  sky.flock(edit scene, vec2(62, 14), 3, 4)
  sky.wash(edit scene, :air, 0.44, 0.02)
  sky.sun(edit scene, vec2(96, 28), 11)
  sky.cloud(edit scene, vec2(114, 33), 15)
  sky.cloud(edit scene, vec2(40, 24), 13)
}

// A flat top, sheer sides with gullies down them, and a skirt of scree.
fn mesa(edit scene: Sketch, coat: Coat, top: Vec2, reach: F32, tone: F32, nearness: F32) {
  height = 74 - top.y
  side = [
    vec2(0, 0),
    vec2(0.4, 0),
    vec2(1.6, height * 0.5),
    vec2(5, height * 0.62),
    vec2(22, height),
  ]
  outline = side.reversed().map(at => top + vec2(-reach - at.x, at.y))
    + side.map(at => top + at + vec2(reach, 0))
  land.slope(edit scene, coat, outline, height * 2.4, tone, nearness)
  for k in 0..7 {
    lip = top + vec2(reach * (F32(k) / 3.4 - 0.9), scene.between(1, 3))
    foot = lip + vec2((lip.x - top.x) * 0.12, height * scene.between(0.3, 0.55))
    scene.add(coat, shapes.sweep(lip, foot, 0, 0.4, Style { tone: tone + 0.14, nearness }))
  }
}

fn cracked_mud(edit scene: Sketch) {
  for _ in 0..22 {
    fork = vec2(scene.between(12, 156), scene.between(92, 99))
    for k in 0..3 {
      end = fork + direction(F32(k) * 2.1 + scene.within(0.5)) * vec2(7, 2)
      scene.add(:earth, shapes.line(fork, end, 0.3, 0.08, Style { tone: 0.68, nearness: -1.5 }))
    }
  }
}

// One great tree, which stands above a rolling forest.
pub fn highest_leaves(edit scene: Sketch, mouth: Vec2) {
  great_tree(edit scene, mouth)
  land.slope(edit scene, :air, land.skyline(edit scene, 60, 20, 12), 40, 0.5, -7)
  for row in 0..2 {
    for k in 0..22 {
      at = vec2(9 + F32(k) * 7.2 + scene.within(2), 66 + F32(row) * 8 + scene.within(3))
      crown = Style {
        tone: 0.16 + F32(row) * 0.1 + scene.within(0.04),
        shade: -0.12,
        nearness: F32(row) - 6,
      }

      scene.add(:earth, shapes.dab(at, scene.between(4.5, 7), crown))
    }
  }

  land.slope(edit scene, :earth, land.skyline(edit scene, 79, 3, 7), 50, 0.22, -4)
  land.slope(edit scene, :earth, land.skyline(edit scene, 97, 5, 9), 34, 0.62, 2)
  land.grow(edit scene, Planting {
    ..scrub,
    count: 4,
    level: 89,
    height: 7,
    tone: 0.7,
    nearness: -0.7,
    from: 126,
    to: 146,
  })

  land.grow(edit scene, Planting { ..scrub, level: 102, height: 12, tone: 0.92, nearness: 3 })
  sky.flock(edit scene, vec2(70, 32), 2, 4)
  sky.wash(edit scene, :air, 0.36, 0.02)
  sky.sun(edit scene, vec2(46, 18), 8)
  sky.cloud(edit scene, vec2(40, 44), 14)
}

// Its boughs spread from the top like an umbrella's ribs, and one reaches the animal's mouth.
fn great_tree(edit scene: Sketch, mouth: Vec2) {
  (top, bark) = (vec2(124, 12), Style { tone: 0.7, shade: -0.12, nearness: -2.4 })
  scene.add(:leaf, shapes.curve(vec2(140, 82), vec2(130, 44), top, vec3(3.6, 2, 1.2), bark))
  for k in 0..9 {
    (side, tier) = (F32(k % 2 * 2 - 1), F32(k / 2))
    fork = top + vec2(tier * 0.9, 3 + tier * 5.5)
    tip = if k == 2 { mouth + vec2(6, 1) } else { fork + vec2(side * (9 + tier * 3.4), -7) }
    scene.add(
      :leaf,
      shapes.curve(fork, vec2(mix(fork.x, tip.x, 0.7), fork.y), tip, vec3(0.9, 0.6, 0.4), bark),
    )
    mass = Style { brush: :sponge, tone: 0.4, nearness: -2.6 }
    scene.add(:leaf, shapes.line(tip.mix(fork, 0.1), tip.mix(fork, 0.8) - vec2(0, 4), 7, 7, mass))
    for frond in 0..7 {
      end = tip + direction(F32(frond) * 0.62 - 3.45) * vec2(10, 7) * scene.between(0.85, 1.1)
      leaf = Style { brush: :comb, tone: scene.between(0.5, 0.72), nearness: -2.2 }
      scene.add(:leaf, shapes.sweep(tip, end, 0.1, 1.5, leaf))
    }

    scene.add(:accent, shapes.dab(tip + vec2(0, 1), 1.1, Style { nearness: -2.1 }))
  }

  for k in 0..3 {
    mouthful = Style { brush: :comb, tone: 0.62, nearness: 0.045 }
    end = mouth + direction(0.5 + F32(k) * 0.5) * 9
    scene.add(:leaf, shapes.sweep(mouth + vec2(-1.5, 1), end, 0.2, 1.3, mouthful))
  }

  for k in 0..10 {
    at = mouth + vec2(2 + scene.within(6), 14 + F32(k) * 4)
    scene.add(:accent, shapes.sweep(at, at + direction(scene.within(1.2)) * 3, 0.2, 0.55, Style {
      nearness: -1,
    }))
  }
}

// A canyon, under an arch of rock.
pub fn tail_spikes(edit scene: Sketch, hips: Vec2, tip: Vec2) {
  reach = (tip - hips).length()
  for k in 0..4 {
    lash = Style { tone: 0.55, nearness: -0.9 }
    motion.arc(
      edit scene,
      :accent,
      hips,
      reach + 2 - F32(k) * 4,
      (2.7 + F32(k) * 0.05, 3.45 - F32(k) * 0.08),
      0.6 - F32(k) * 0.08,
      lash,
    )
  }

  motion.dust(edit scene, vec2(38, 86), -16)
  arch(edit scene)
  land.slope(edit scene, :air, land.skyline(edit scene, 70, 22, 18), 34, 0.45, -7)
  land.plain(edit scene, 75)
  land.grow(edit scene, Planting {
    ..scrub.of_kind(:conifer, 16, 11),
    level: 75,
    tone: 0.36,
    nearness: -6.5,
  })

  land.boulders(edit scene, 10, 100, 6, 3)
  land.undergrowth(edit scene, :fern, 4)
  sky.wash(edit scene, :air, 0.4, 0.02)
  sky.sun(edit scene, vec2(36, 11), 6)
  sky.cloud(edit scene, vec2(92, 35), 11)
}

// These all run from the left foot to the right: the arch's skyline, its opening, and its middle.
const arch_top = [
  vec2(9, 80), vec2(15, 59), vec2(13.5, 47), vec2(19, 43), vec2(22, 28), vec2(32, 25.5),
  vec2(37, 16), vec2(50, 14), vec2(55, 9.5), vec2(74, 8.5), vec2(83, 12.5), vec2(97, 10.5),
  vec2(116, 11.5), vec2(120, 17), vec2(135, 19.5), vec2(143, 33), vec2(153, 39), vec2(159, 80),
]

const arch_opening = [
  vec2(30, 80), vec2(26.5, 63), vec2(32, 53), vec2(34, 43), vec2(44, 37), vec2(49, 29),
  vec2(63, 27), vec2(72, 21.5), vec2(92, 20.5), vec2(103, 25.5), vec2(116, 27), vec2(124, 38),
  vec2(134, 43), vec2(141, 61), vec2(137, 80),
]

const arch_middle = [
  vec3(19, 82, 8), vec3(21, 57, 4), vec3(28, 35, 7), vec3(52, 19, 6.5), vec3(82, 15.5, 1.5),
  vec3(108, 17, 5.5), vec3(131, 28, 8), vec3(147, 48, 7), vec3(148, 82, 8),
]

// Where each seam between its beds starts, and how long that is.
const arch_beds = [
  vec3(14, 67, 9), vec3(19, 57, 10), vec3(15, 47, 12), vec3(25, 36, 16), vec3(34, 25, 18),
  vec3(48, 16, 28), vec3(88, 17, 28), vec3(114, 24, 21), vec3(128, 37, 17), vec3(144, 50, 10),
  vec3(142, 60, 11),
]

// A scene takes its random numbers from one sequence. The arch has a fixed share of that, so that
// it can be reshaped without moving the hills, plants and sky that are planned after it. It uses
// only some of them. Nothing is special about this count, but any other would move all those.
const arch_random_numbers = 151

// One mass of stone, which is lit from above, stained, bedded and cracked. A few firs stand on it.
// A stroke's brushwork goes by its turn, so the rest of the canyon also stays as it is only while
// this has 38 marks of earth and 28 of leaf.
fn arch(edit scene: Sketch) {
  var chance = scene.chance.set_aside(arch_random_numbers)

  rock = Style { tone: 0.3, nearness: -6 }
  middle = shapes.chain(arch_middle, rock)
  scene.add_all(:earth, middle)
  scene.add_all(:earth, faces(arch_top, 3.2, Style { ..rock, tone: 0.24, shade: -0.06 }))
  scene.add_all(:earth, faces(arch_opening.reversed(), 2.4, Style {
    ..rock,
    tone: 0.42,
    shade: 0.12,
  }))

  stain = Style { ..rock, brush: :sponge, tone: 0.37 }
  for part in middle {
    scene.add(:leaf, shapes.curve(part.from, part.via, part.to, part.radii * 0.8, stain))
  }

  for seam in arch_beds {
    (from, bed) = (seam.xy(), Style { ..rock, tone: 0.52 })
    to = from + vec2(seam.z, chance.within(0.8))
    scene.add(:leaf, shapes.sweep(from, to, chance.within(0.04), 0.3, bed))
  }

  for notch in [arch_top[5], arch_top[10], arch_top[13]] {
    (bend, crack) = (notch + vec2(chance.between(0.5, 2), 3), Style { ..rock, tone: 0.62 })
    scene.add(:leaf, shapes.line(notch + vec2(0, 0.3), bend, 0.36, 0.24, crack))
    scene.add(:leaf, shapes.line(bend, bend + vec2(-chance.between(0.5, 2), 4), 0.24, 0.04, crack))
  }

  for root in [vec2(59, 10), vec2(63, 10), vec2(69, 9.6), vec2(108, 11.8)] {
    needles = Style { tone: 0.66, nearness: -6.2 }
    scene.add_all(:leaf, plants.marks(:conifer, edit chance, root, chance.between(6, 9), needles))
  }
}

// A square-cut stroke along each stretch of an outline, with the rock on its right. In a notch it
// runs on into the rock, so that no sky shows between it and the next.
fn faces(outline: [Vec2], radius: F32, style: Style) -> List<Mark> {
  List.filled_by(outline.size - 1, k => {
    (from, to) = (outline[k], outline[k + 1])
    heading = (to - from).normalize_or_zero()
    inward = heading.perpendicular() * radius
    is_notch = outline.get(k + 2) is some(next) and (next - to).dot(inward) < 0
    was_notch = k > 0 and (outline[k - 1] - from).dot(inward) < 0
    start = if was_notch { from - heading * radius } else { from }
    end = if is_notch { to + heading * radius } else { to }
    Mark {
      ..shapes.line(start + inward, end + inward, radius, radius, style),
      joins_previous: true,
      joins_next: true,
    }
  })
}
