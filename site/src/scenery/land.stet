// Hills, ground and rocks.
import shading { Vec2, noise, vec2, vec3 }
import ../art/shapes
import ../art/sketch { Coat, Sketch }
import ../rules/mark { Style }

// Paints down from a skyline, thickly at the top and fading into mist `depth` below it.
pub fn slope(
  edit scene: Sketch,
  coat: Coat,
  skyline: [Vec2],
  depth: F32,
  tone: F32,
  nearness: F32,
) {
  knots = skyline.map(point => vec3(point.x, point.y, depth / 2))
  scene.add_all(coat, shapes.chain(knots, Style {
    brush: :flat,
    tone: tone * 0.62,
    shade: tone * 0.38,
    nearness,
  }))
}

// Places from one side of the scene to the other, which wander up from `level` by at most `rise`.
pub fn skyline(edit scene: Sketch, level: F32, rise: F32, count: Int) -> List<Vec2> {
  row = scene.between(0, 500)
  List.filled_by(count + 1, k => {
    x = (sketch.width + sketch.overhang) * F32(k) / F32(count)
    vec2(x, level - rise * (noise(vec2(x * 0.03, row)) * 0.7 + scene.between(0, 0.3)))
  })
}

pub fn mountains(edit scene: Sketch, level: F32) {
  slope(edit scene, :air, skyline(edit scene, level - 2, 30, 22), 34, 0.58, -6.5)
  slope(edit scene, :earth, skyline(edit scene, level + 2, 16, 13), 20, 0.34, -6)
}

// Level ground from the horizon to the bottom of the wall. It's pale where the animals stand.
pub fn plain(edit scene: Sketch, horizon: F32) {
  slope(edit scene, :earth, skyline(edit scene, horizon, 3, 7), 34, 0.26, -4)
  slope(edit scene, :earth, skyline(edit scene, 83, 4, 7), 30, 0.36, -2)
  slope(edit scene, :earth, skyline(edit scene, 96, 6, 9), 34, 0.62, 2)
}
