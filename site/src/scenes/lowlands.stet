// Scenes of the plains and the woods. Each is what surrounds the host, which is already painted.
import shading { Vec2, direction, vec2 }
import ../art/shapes
import ../art/sketch { Sketch }
import ../figures/anatomy { Anatomy }
import ../figures/pose { facing_left, facing_right }
import ../rules/mark { Style }
import ../scenery/land { Planting }
import ../scenery/plants
import ../scenery/sky
import ../scenery/water
import ./company

const bracken = Planting { plant: :fern, count: 13, level: 82, height: 7, tone: 0.58, nearness: -1 }

pub fn fern_plain(edit scene: Sketch, body: Anatomy) {
  company.afar(edit scene, body, facing_right(138, 77, 0.27), stoop: 0.9)
  company.afar(edit scene, body, facing_right(30, 76, 0.2))
  land.mountains(edit scene, 68)
  land.plain(edit scene, 72)
  land.far_trees(edit scene, :tree_fern, 6, 20)
  land.grow(edit scene, bracken)
  land.grow(edit scene, Planting { ..bracken, level: 91, height: 9, tone: 0.7, nearness: 1 })
  land.undergrowth(edit scene, :fern, 10)
  sky.flock(edit scene, vec2(84, 20), 3, 5)
  sky.fair(edit scene, vec2(36, 27), 10)
}

pub fn nesting_ground(edit scene: Sketch, body: Anatomy) {
  company.youngster(edit scene, body, facing_right(100, 96, 0.19))
  company.youngster(edit scene, body, facing_left(151, 87, 0.17))
  company.afar(edit scene, body, facing_left(136, 74, 0.3))
  company.nest(edit scene, vec2(128, 91), 1.1, 2.2)
  company.nest(edit scene, vec2(50, 95), 0.9, 2.2)
  company.nest(edit scene, vec2(24, 80), 0.55, -1)
  company.nest(edit scene, vec2(46, 76), 0.4, -1)
  land.mountains(edit scene, 70)
  land.plain(edit scene, 72)
  land.far_trees(edit scene, :monkey_puzzle, 6, 32)
  land.grow(edit scene, Planting { ..bracken, level: 102, height: 9, tone: 0.9, nearness: 2.1 })
  sky.fair(edit scene, vec2(104, 30), 13)
}

pub fn flood(edit scene: Sketch, body: Anatomy) {
  company.afar(edit scene, body, facing_right(30, 72, 0.42))
  company.afar(edit scene, body, facing_right(142, 70, 0.32))
  land.slope(edit scene, :earth, land.skyline(edit scene, 62, 16, 11), 36, 0.4, -6)
  water.waves(edit scene, :air, 68, 2, 0.45, -2)
  water.waves(edit scene, :air, 76, 3.4, 0.62, 1)
  water.waves(edit scene, :earth, 87, 4.4, 0.7, 2)
  water.waves(edit scene, :air, 99, 5.4, 0.95, 3)
  sky.storm(edit scene)
  sky.lightning(edit scene, vec2(52, 12), 7)
  sky.lightning(edit scene, vec2(144, 12), 5)
}

pub fn forest(edit scene: Sketch, body: Anatomy) {
  company.afar(edit scene, body, facing_left(138, 78, 0.3))
  land.plain(edit scene, 72)
  firs = Planting { plant: :conifer, count: 22, level: 73, height: 36, tone: 0.17, nearness: -5 }
  land.grow(edit scene, firs)
  land.grow(edit scene, Planting { ..firs, count: 12, height: 24, tone: 0.3, nearness: -4.5 })
  tall = Planting { ..firs.of_kind(:monkey_puzzle, 6, 62), tone: 0.3, nearness: -3.8 }
  giants = Planting { ..tall, count: 4, level: 80, height: 84, tone: 0.55, nearness: -1.5 }
  land.grow(edit scene, tall)
  land.grow(edit scene, giants)
  land.grow(edit scene, Planting { ..bracken, count: 9 })
  land.undergrowth(edit scene, :fern, 10)
  sky.wash(edit scene, :air, 0.3, 0)
  for k in 0..5 {
    from = vec2(F32(k) * 22 + scene.between(12, 24), -6)
    sunbeam = Style { brush: :wash, tone: 0.16, nearness: -3.2 }
    scene.add(:accent, shapes.line(from, from + vec2(34, 82), 1.2, scene.between(3, 6), sunbeam))
  }

  sky.scatter(edit scene, :accent, 44, 90, 0.45, Style { nearness: -1 })
}

pub fn rains(edit scene: Sketch, body: Anatomy) {
  company.youngster(edit scene, body, facing_right(52, 94, 0.23))
  company.youngster(edit scene, body, facing_right(112, 96, 0.25))
  company.youngster(edit scene, body, facing_right(141, 91, 0.28))
  land.mountains(edit scene, 70)
  land.slope(edit scene, :earth, land.skyline(edit scene, 73, 3, 7), 60, 0.3, -4)
  land.far_trees(edit scene, :tree_fern, 6, 26)
  for k in 0..6 {
    at = vec2(F32(k) * 24 + scene.between(6, 16), scene.between(78, 98))
    puddle = Style { tone: 0.35, shade: 0.2, nearness: -1 }
    scene.add(:air, shapes.sweep(at, at + vec2(scene.between(16, 28), 0), 0, 1.5, puddle))
  }

  land.grow(edit scene, bracken)
  sky.storm(edit scene)
  sky.sun(edit scene, vec2(132, 24), 9)
}

pub fn first_flowers(edit scene: Sketch, body: Anatomy) {
  company.afar(edit scene, body, facing_left(140, 77, 0.24), stoop: 0.9)
  land.mountains(edit scene, 70)
  land.plain(edit scene, 72)
  land.far_trees(edit scene, :broadleaf, 7, 18)
  bark = Style { tone: 0.7, nearness: -1 }
  blossom = Style { brush: :sponge, tone: 0.1, nearness: -0.9 }
  scene.add_all(:leaf, plants.marks(:broadleaf, edit scene.chance, vec2(36, 82), 76, bark))
  for _ in 0..36 {
    at = vec2(36, 27) + direction(scene.within(3.2)) * scene.between(4, 17)
    scene.add(:air, shapes.dab(at, scene.between(1, 2.6), blossom))
  }

  for k in 0..14 {
    flower(edit scene, vec2(F32(k) * 11 + scene.between(8, 15), scene.between(88, 97)))
  }

  sky.fair(edit scene, vec2(118, 22), 8)
}

fn flower(edit scene: Sketch, at: Vec2) {
  stem = Style { brush: :comb, tone: 0.92, nearness: 3 }
  scene.add(:leaf, shapes.sweep(at + vec2(scene.within(3), 14), at, 0.1, 1.6, stem))
  (turn, size) = (scene.within(1), scene.between(2.2, 3.6))
  for k in 0..6 {
    tip = at + direction(turn + F32(k) * 1.05) * size
    scene.add(:leaf, shapes.sweep(at, tip, 0, size * 0.3, Style { tone: 0, nearness: 3.1 }))
  }

  scene.add(:accent, shapes.dab(at, size * 0.28, Style { nearness: 3.2 }))
}
