// Paints a figure. The whole silhouette comes first, in broad strokes, and then the hide and the
// eye.
import shading { Vec2, mix, vec3 }
import ../art/shapes
import ../art/sketch { Coat, Sketch }
import ../rules/mark { Mark, Style }
import ./figure { Figure }
import ./pose { Placement }
import ./ridges

// Where a figure goes in a scene, and how darkly it's painted.
pub data Sitting { place: Placement, tone: F32 = 0.76, nearness: F32 = 0 }

// How each part of a figure is painted. Its tone and nearness are added to the sitting's own.
pub table Touch | coat: Coat | tone: F32 | shade: F32 | nearness: F32 {
  far_limb      | :figure    | 0.13      | 0          | -0.03
  crest         | :figure    | 0.1       | 0          | -0.02
  crest_color   | :accent    | -0.24     | 0          | -0.01
  body          | :figure    | 0         | 0.1        | 0
  underside     | :figure    | -0.4      | 0          | 0.01
  dapples       | :figure    | -0.15     | 0          | 0.01
  bars          | :figure    | 0.22      | 0          | 0.01
  near_limb     | :figure    | 0         | -0.08      | 0.02
  frill         | :figure    | 0.1       | 0          | 0.03
  frill_color   | :accent    | -0.24     | 0          | 0.04
  head          | :figure    | 0         | 0.07       | 0.05
  crease        | :figure    | 0.26      | 0          | 0.06
  horn          | :figure    | 0.13      | 0          | 0.07
  bone          | :figure    | -0.7      | 0          | 0.08
  pupil         | :figure    | 1         | 0          | 0.09
}

pub fn Sitting.add(self, edit scene: Sketch, touch: Touch, marks: [Mark]) {
  style = Style {
    brush: if touch == :dapples { :sponge } else { :round },
    tone: @tone + touch.tone,
    shade: touch.shade,
    nearness: @nearness + touch.nearness,
  }

  scene.add_animal(touch.coat, marks.map(mark => @place.mark(Mark { ..mark, style })))
}

// This is all that a distant or a very young animal gets.
pub fn block_in(edit scene: Sketch, animal: Figure, sitting: Sitting) {
  sitting.add(edit scene, :body, animal.spine)
  sitting.add(edit scene, :head, animal.head)
  sitting.add(edit scene, :near_limb, animal.near_limbs)
  sitting.add(edit scene, :far_limb, animal.far_limbs)
  sitting.add(edit scene, :horn, animal.thumbs)
  sitting.add(edit scene, :frill, animal.frills)
  sitting.add(edit scene, :crest, large_enough(animal.crests, sitting))
  sitting.add(edit scene, :horn, large_enough(animal.horns, sitting))
}

fn large_enough(marks: [Mark], sitting: Sitting) -> List<Mark> {
  marks.filter(mark => sitting.place.scale > 0.7 or not figure.is_fine_part(mark))
}

pub fn paint(edit scene: Sketch, animal: Figure, sitting: Sitting) {
  block_in(edit scene, animal, sitting)
  eye(edit scene, animal, sitting)
  sitting.add(edit scene, :underside, stripe(animal, -0.7, 0.24))
  sitting.add(edit scene, :dapples, stripe(animal, 0, 0.42))
  sitting.add(edit scene, :bars, bars(animal))
  sitting.add(edit scene, :bone, (animal.thumbs + animal.horns).map(inlay))
  sitting.add(edit scene, :crease, animal.near_limbs.map(limb => crease(limb, 0)))
  sitting.add(edit scene, :crease, [crease(animal.head[0], 0.3)])
  sitting.add(edit scene, :crest_color, animal.crests.map(inlay))
  sitting.add(edit scene, :frill_color, animal.frills.map(inlay))
}

pub fn eye(edit scene: Sketch, animal: Figure, sitting: Sitting) {
  ball = shapes.dab(animal.eye.xy(), animal.eye.z, Style {})
  sitting.add(edit scene, :bone, [ball])
  sitting.add(edit scene, :pupil, [inlay(ball)])
}

// The middle of a mark, which leaves the mark as a border round it.
pub fn inlay(mark: Mark) -> Mark {
  Mark { ..mark, to: mark.point(0.9), radii: mark.radii * 0.6 }
}

// A band along the flank. Its height and width are parts of the body's radius.
fn stripe(animal: Figure, height: F32, width: F32) -> List<Mark> {
  knots = List.filled_by(13, k => {
    place = ridges.slice(animal.spine, mix(0.12, 1, F32(k) / 12))
    vec3(place.flank(height).x, place.flank(height).y, place.radius * width)
  })

  shapes.chain(knots, Style {})
}

// Dark bars that run down from the back.
fn bars(animal: Figure) -> List<Mark> {
  List.filled_by(20, k => {
    place = ridges.slice(animal.spine, mix(0.08, 0.9, F32(k) / 19))
    width = min(place.radius * 0.2, 0.85)
    via = place.flank(0.5) + place.up.perpendicular() * width
    end: F32 = if k % 2 == 0 { 0 } else { 0.3 }
    shapes.curve(
      place.flank(1) - place.up * width,
      via,
      place.flank(end),
      vec3(1, 0.9, 0.1) * width,
      Style {},
    )
  })
}

// A fine line along the back of a limb or the edge of a lip.
fn crease(mark: Mark, start: F32) -> Mark {
  (from, via, to) = (edge(mark, start), edge(mark, (start + 1) / 2), edge(mark, 1))
  shapes.curve(from, via * 2 - from.mix(to, 0.5), to, vec3(0.05, 0.35, 0.12), Style {})
}

fn edge(mark: Mark, t: F32) -> Vec2 {
  mark.point(t) + mark.heading(t).perpendicular() * (mark.radius(t) * 0.95)
}
