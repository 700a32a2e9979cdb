// Paints a figure as a dark shape with its bones showing through.
import shading { mix, vec3 }
import ../art/shapes
import ../art/sketch { Sketch }
import ../rules/mark { Mark, Style }
import ./figure { Figure }
import ./portrait { Sitting }
import ./ridges

pub fn paint(edit scene: Sketch, animal: Figure, sitting: Sitting) {
  portrait.block_in(edit scene, animal, sitting)
  sitting.add(edit scene, :bone, animal.head.map(mark => Mark { ..mark, radii: mark.radii * 0.72 }))
  sitting.add(edit scene, :pupil, [shapes.dab(animal.eye.xy(), animal.eye.z * 1.3, Style {})])
  sitting.add(edit scene, :bone, vertebrae(animal) + ribs(animal))
  sitting.add(edit scene, :bone, animal.near_limbs.map(long_bone))
  sitting.add(edit scene, :bone, (animal.horns + animal.frills + animal.crests).map(portrait.inlay))
}

fn vertebrae(animal: Figure) -> List<Mark> {
  List.filled_by(44, k => {
    place = ridges.slice(animal.spine, mix(0.03, 0.96, F32(k) / 43))
    radius = min(place.radius * 0.5, 0.85)
    shapes.line(place.flank(0.2), place.flank(0.55), radius, radius * 0.6, Style {})
  })
}

// There are ribs wherever the body is near its full girth.
fn ribs(animal: Figure) -> List<Mark> {
  places = List.filled_by(32, k => ridges.slice(animal.spine, F32(k) / 31))
  girth = places.map(place => place.radius).max() else 0
  places.filter(place => place.radius > girth * 0.72).map(place => {
    via = place.flank(-0.3) - place.up.perpendicular() * 2.5
    shapes.curve(place.flank(0.3), via, place.flank(-0.8), vec3(0.6, 0.6, 0.2), Style {})
  })
}

// A bone is thin in the shaft, and swells at each end.
fn long_bone(limb: Mark) -> Mark {
  radii = vec3(1, 0.2, 0.9) * min(limb.radius(0.5) * 0.45, 1.5)
  shapes.curve(limb.point(0.12), limb.point(0.5), limb.point(0.86), radii, Style {})
}
