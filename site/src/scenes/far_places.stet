// Scenes of the mountains, the desert and the coast.
import shading { Vec2, Vec3, direction, sin, vec2, vec3 }
import ../art/shapes
import ../art/sketch { Coat, Sketch }
import ../figures/anatomy { Anatomy }
import ../figures/figure { Figure }
import ../figures/portrait { Sitting }
import ../figures/pose { Placement, Pose, facing_left, facing_right }
import ../rules/mark { Style }
import ../scenery/land { Planting }
import ../scenery/plants
import ../scenery/sky
import ../scenery/water
import ./company

const firs = Planting { plant: :conifer, count: 9, level: 76, height: 24, tone: 0.6, nearness: -3 }

// Columns of rock that step down to the left, with firs on top.
fn cliff(edit scene: Sketch) {
  for k in 0..44 {
    (tier, x) = (F32(k / 22), 58 + F32(k % 22) * 4.8 + scene.within(1))
    top = vec2(x, 20 + tier * 24 + max(100 - x, 0) * 0.8 + scene.within(3 + tier * 7))
    rock = Style { tone: scene.between(0.24, 0.42) + tier * 0.06, shade: 0.14, nearness: -5 }
    scene.add(:earth, shapes.line(top, vec2(x, 82), 3, 3.6, rock))
    if tier > 0 { continue }
    needles = Style { tone: 0.66, nearness: -5.5 }
    fir = plants.marks(:conifer, edit scene.chance, top, 9 + F32(k * 5 % 9), needles)
    scene.add_all(:leaf, fir)
  }
}

fn cascade(edit scene: Sketch) {
  for k in 0..30 {
    lip = vec2(122 + scene.within(13), 17 + F32(k / 12) * scene.between(0, 20))
    radii = vec3(0.5, 1, 1) * (if k < 12 { 4.5 } else { 0.5 })
    stream = Style { tone: scene.between(0, 0.4), nearness: -4 }
    scene.add(:air, shapes.curve(lip, lip + vec2(-3, 6), vec2(lip.x - 4, 80), radii, stream))
  }

  for _ in 0..9 {
    spray = Style { brush: :sponge, tone: 0, nearness: -2 }
    scene.add(:air, shapes.dab(vec2(118 + scene.within(18), 75), scene.between(4, 8), spray))
  }
}

pub fn falls(edit scene: Sketch) {
  land.slope(edit scene, :earth, land.skyline(edit scene, 66, 26, 13), 70, 0.22, -6)
  cliff(edit scene)
  cascade(edit scene)
  water.calm(edit scene, 77, 0.45, -3)
  water.calm(edit scene, 84.5, 0.6, 1)
  land.boulders(edit scene, 9, 99, 7, 2)
  land.undergrowth(edit scene, :horsetail, 6)
  sky.wash(edit scene, :air, 0.25, 0)
  sky.sun(edit scene, vec2(46, 22), 8)
}

pub fn dunes(edit scene: Sketch, body: Anatomy) {
  for k in 0..4 {
    company.afar(edit scene, body, facing_right(26 + F32(k) * 22, 72, 0.13 + F32(k) * 0.025))
  }

  for row in 0..5 {
    (level, phase) = (57 + F32(row) * 9.5, F32(row) * 2.3)
    crest = List.filled_by(9, k => vec2(F32(k) * 22, level + sin(F32(k) * 1.3 + phase) * 4.5))
    coat: Coat = if row % 2 == 0 { :earth } else { :air }
    land.slope(edit scene, coat, crest, 34, 0.4 + F32(row) * 0.05, F32(row) - 6)
  }

  trodden = Style { tone: 0.7, nearness: -1 }
  for k in 0..14 {
    footprint = vec2(12 + F32(k) * 5.5, 90 - F32(k) * 0.3 + F32(k % 2) * 1.6)
    scene.add(:earth, shapes.sweep(footprint, footprint + vec2(3, 0), 0, 0.5, trodden))
  }

  land.boulders(edit scene, 6, 99, 4, 2)
  sky.flock(edit scene, vec2(132, 16), 3, 4)
  sky.wash(edit scene, :air, 0.4, 0.05)
  sky.sun(edit scene, vec2(58, 30), 16)
}

pub fn rivals(edit scene: Sketch, body: Anatomy) {
  rival = Figure(body, Pose { lift: 0.4, gape: 1, sway: 2 })
  place = facing_left(119, 86, 0.66)
  portrait.paint(edit scene, rival, Sitting { place, tone: 0.88, nearness: 0.2 })
  land.footing(edit scene, place.at, 24)
  land.slope(edit scene, :air, land.skyline(edit scene, 72, 12, 14), 30, 0.6, -6)
  land.plain(edit scene, 74)
  land.undergrowth(edit scene, :fern, 8)
  sky.wash(edit scene, :air, 0.62, 0.2)
  sky.sun(edit scene, vec2(84, 50), 25, tone: 0.38)
  sky.cloud(edit scene, vec2(42, 22), 16)
  sky.cloud(edit scene, vec2(120, 15), 12)
}

const crater = vec2(48, 27)

pub fn volcano(edit scene: Sketch, body: Anatomy) {
  company.afar(edit scene, body, facing_right(36, 80, 0.26))
  cone = [
    vec2(-50, 42), vec2(-18, 24), vec2(-6, -1), vec2(0, 1), vec2(6, -1), vec2(22, 28), vec2(84, 46),
  ]
  land.slope(edit scene, :earth, cone.map(point => crater + point), 76, 0.86, -6)
  land.plain(edit scene, 73)
  plume(edit scene)
  lava(edit scene)
  land.boulders(edit scene, 12, 98, 6, 3)
  sky.wash(edit scene, :air, 0.6, 0.2)
}

fn plume(edit scene: Sketch) {
  for k in 0..16 {
    age = F32(k)
    drift = vec2(age * age * 0.42 + scene.within(3), -5 - age.sqrt() * 5.6 + scene.within(3))
    ash = Style { tone: scene.between(0.65, 0.95) - age * 0.02, shade: -0.14, nearness: -7 }
    scene.add(:earth, shapes.dab(crater + drift, 4 + age * 0.55, ash))
  }
}

// Some of it runs down the mountain, and some is thrown into the air.
fn lava(edit scene: Sketch) {
  molten = Style { nearness: -5.5 }
  for k in 0..6 {
    (side, fall) = (F32(k) - 2.5, scene.between(18, 42))
    (from, to) = (crater + vec2(side, 1) * 1.5, crater + vec2(side * 0.27, 1) * fall)
    via = crater + vec2(side * 2 + scene.within(3), fall * 0.6)
    scene.add(:accent, shapes.curve(from, via, to, vec3(1.3, 0.8, 0.1), molten))
  }

  for _ in 0..26 {
    thrown = vec2(scene.within(26), -scene.between(6, 24))
    spark = shapes.sweep(crater + thrown * 0.7, crater + thrown, thrown.x * 0.008, 0.4, molten)
    scene.add(:accent, spark)
  }
}

pub fn shore(edit scene: Sketch) {
  water.calm(edit scene, 54, 0.7, -6)
  water.waves(edit scene, :earth, 66, 2, 0.42, -5)
  water.waves(edit scene, :air, 76, 3.2, 0.5, -4)
  land.slope(edit scene, :earth, land.skyline(edit scene, 84, 5, 9), 50, 0.1, -2)
  land.boulders(edit scene, 8, 100, 6, 2)
  for k in 0..3 {
    ammonite(edit scene, vec2(50 + F32(k) * 40 + scene.within(8), 93 + scene.within(2)))
  }

  sky.flock(edit scene, vec2(82, 18), 5, 6.5)
  sky.wash(edit scene, :air, 0.3, 0)
  sky.cloud(edit scene, vec2(128, 20), 16)
  sky.sun(edit scene, vec2(34, 48), 10)
}

fn ammonite(edit scene: Sketch, at: Vec2) {
  coil = List.filled_by(11, k => {
    reach = 0.4 * F32(1.22).powi(k)
    Vec3.of(at + direction(F32(k) * 1.05) * reach, reach * 0.42)
  })

  scene.add_animal(:accent, shapes.chain(coil, Style { tone: 0.55, shade: -0.3, nearness: 3 }))
}

pub fn snow(edit scene: Sketch, body: Anatomy) {
  company.youngster(edit scene, body, facing_right(42, 90, 0.3))
  land.slope(edit scene, :earth, land.skyline(edit scene, 62, 44, 20), 80, 0.03, -6.5)
  land.slope(edit scene, :air, land.skyline(edit scene, 70, 18, 13), 40, 0.3, -6)
  land.slope(edit scene, :earth, land.skyline(edit scene, 76, 5, 7), 50, 0.06, -4)
  land.slope(edit scene, :earth, land.skyline(edit scene, 97, 6, 7), 30, 0.2, 2)
  land.grow(edit scene, Planting { ..firs, count: 20, height: 15, tone: 0.4 })
  land.grow(edit scene, Planting { ..firs, count: 3, level: 82, height: 42, from: 134 })
  sky.ground(edit scene, 0.42)
  sky.wash(edit scene, :earth, 0.62, 0.3)
  sky.scatter(edit scene, :air, 100, 98, 0.6, Style { tone: 0, nearness: 4 })
  sky.sun(edit scene, vec2(44, 18), 6, tone: 0.25)
}
