// Hills, ground and rocks.
import shading { Vec2, mix, noise, vec2, vec3 }
import ../art/shapes
import ../art/sketch { Coat, Sketch }
import ../rules/mark { Style }
import ./plants { Plant }

// Paints down from a skyline, thickly at the top and fading into mist `depth` below it.
pub fn slope(
  edit scene: Sketch,
  coat: Coat,
  skyline: [Vec2],
  depth: F32,
  tone: F32,
  nearness: F32,
) {
  knots = skyline.map(point => vec3(point.x, point.y, depth / 2))
  scene.add_all(coat, shapes.chain(knots, Style {
    brush: :flat,
    tone: tone * 0.62,
    shade: tone * 0.38,
    nearness,
  }))
}

// Places from one side of the scene to the other, which wander up from `level` by at most `rise`.
pub fn skyline(edit scene: Sketch, level: F32, rise: F32, count: Int) -> List<Vec2> {
  row = scene.between(0, 500)
  List.filled_by(count + 1, k => {
    x = (sketch.width + sketch.overhang) * F32(k) / F32(count)
    vec2(x, level - rise * (noise(vec2(x * 0.03, row)) * 0.7 + scene.between(0, 0.3)))
  })
}

pub fn mountains(edit scene: Sketch, level: F32) {
  slope(edit scene, :air, skyline(edit scene, level - 2, 30, 22), 34, 0.58, -6.5)
  slope(edit scene, :earth, skyline(edit scene, level + 2, 16, 13), 20, 0.34, -6)
}

// Level ground from the horizon to the bottom of the wall. It's pale where the animals stand.
pub fn plain(edit scene: Sketch, horizon: F32) {
  slope(edit scene, :earth, skyline(edit scene, horizon, 3, 7), 34, 0.26, -4)
  slope(edit scene, :earth, skyline(edit scene, 83, 4, 7), 30, 0.36, -2)
  slope(edit scene, :earth, skyline(edit scene, 96, 6, 9), 34, 0.62, 2)
}

// A row of plants across the scene, with their roots near `level`.
pub data Planting {
  plant: Plant,
  count: Size,
  level: F32,
  height: F32,
  tone: F32,
  nearness: F32,
  from: F32 = 8,
  to: F32 = sketch.width,
}

// Another row in the same place.
pub fn Planting.of_kind(self, plant: Plant, count: Size, height: F32) -> Planting {
  Planting { ..self, plant, count, height }
}

pub fn grow(edit scene: Sketch, row: Planting) {
  for k in 0..row.count {
    x = mix(row.from, row.to, (F32(k) + scene.between(0.1, 0.9)) / F32(row.count))
    root = vec2(x, row.level + scene.within(1.5))
    style = Style { tone: row.tone + scene.within(0.05), nearness: row.nearness }
    height = row.height * scene.between(0.7, 1.15)
    scene.add_all(:leaf, plants.marks(row.plant, edit scene.chance, root, height, style))
  }
}

// A tall tree in front of the place where this scene meets the next.
pub fn gatepost(edit scene: Sketch, plant: Plant) {
  root = vec2(sketch.width + 2, sketch.height + 2)
  scene.add_all(:leaf, plants.marks(plant, edit scene.chance, root, 96, Style {
    tone: 0.9,
    nearness: 5,
  }))
}

// Trees along the horizon.
pub fn far_trees(edit scene: Sketch, plant: Plant, count: Size, height: F32) {
  grow(edit scene, Planting { plant, count, level: 73, height, tone: 0.52, nearness: -3.5 })
}

// Dark plants along the bottom of the wall.
pub fn undergrowth(edit scene: Sketch, plant: Plant, count: Size) {
  grow(edit scene, Planting { plant, count, level: 101, height: 15, tone: 0.92, nearness: 3 })
}

pub fn boulders(edit scene: Sketch, count: Size, level: F32, size: F32, nearness: F32) {
  for _ in 0..count {
    at = vec2(scene.between(10, sketch.width), level + scene.within(2.5))
    radius = size * scene.between(0.4, 1)
    style = Style { tone: scene.between(0.55, 0.8), shade: -0.25, nearness }
    scene.add(
      :earth,
      shapes.line(at, at + vec2(radius, radius * 0.2), radius, radius * 0.75, style),
    )
  }
}

// The dark patch under a figure, which makes it stand on the ground.
pub fn footing(edit scene: Sketch, at: Vec2, reach: F32, nearness: F32 = -0.5) {
  style = Style { tone: 0.48, nearness }
  scene.add(:earth, shapes.sweep(at - vec2(reach, 0), at + vec2(reach, 0), 0, reach * 0.05, style))
}
