// Scenes after dark, in which the host is pale against the sky.
import shading { vec2, vec3 }
import ../art/shapes
import ../art/sketch { Sketch }
import ../figures/anatomy { Anatomy }
import ../figures/pose { facing_right }
import ../rules/mark { Style }
import ../scenery/land { Planting }
import ../scenery/sky
import ./company

const pines = Planting { plant: :conifer, count: 26, level: 69, height: 15, tone: 1, nearness: -5 }

pub fn lake(edit scene: Sketch) {
  land.slope(edit scene, :earth, land.skyline(edit scene, 64, 18, 13), 70, 0.95, -6)
  land.slope(edit scene, :air, land.skyline(edit scene, 68, 0.3, 5), 70, 1, -4)
  land.slope(edit scene, :air, land.skyline(edit scene, 84.5, 0.3, 5), 70, 0.86, 1)
  land.grow(edit scene, pines)
  land.undergrowth(edit scene, :horsetail, 8)
  sky.night(edit scene)

  moon = vec2(122, 24)
  sky.sun(edit scene, moon, 11, tone: 0.1)
  for k in 0..20 {
    at = vec2(moon.x + scene.within(3 + F32(k) * 0.4), 69.5 + F32(k) * 1.5)
    reach = vec2(scene.between(2, 8), 0)
    glitter = Style { tone: 0.15, nearness: if at.y > 84 { 1.5 } else { -3 } }
    scene.add(:accent, shapes.sweep(at - reach, at + reach, 0, 0.36, glitter))
  }
}

pub fn comet(edit scene: Sketch, body: Anatomy) {
  company.afar(edit scene, body, facing_right(134, 80, 0.26))
  land.slope(edit scene, :air, land.skyline(edit scene, 70, 18, 16), 60, 0.85, -6)
  land.slope(edit scene, :earth, land.skyline(edit scene, 75, 4, 7), 90, 0.88, -4)
  land.grow(edit scene, Planting { ..pines, count: 14, level: 75 })
  land.undergrowth(edit scene, :fern, 9)
  sky.night(edit scene)

  head = vec2(128, 36)
  for k in 0..30 {
    end = head + vec2(-96, -38 + scene.within(13)) * scene.between(0.4, 1)
    coat: sketch.Coat = if k < 18 { :air } else { :accent }
    tone = scene.between(0.05, 0.6)
    radii = vec3(1, 0.7, 0.02) * scene.between(0.5, 2)
    scene.add(coat, shapes.curve(head, head.mix(end, 0.5) - vec2(0, 4), end, radii, Style {
      tone,
      nearness: -8.2,
    }))
  }

  sky.sun(edit scene, head, 4, tone: 0.1)
}
