// The viewer's handprint, and the place for it in a scene.
import shading { Vec2, vec2, vec3 }
import ../figures/pose { Placement }
import ../rules/mark { Mark, Style }
import ./shapes
import ./sketch { Planned }

// A palm and five digits are each painted twice, first as an edge and then within it.
pub const stroke_count = 12

// The thumb, the four fingers and the palm.
const parts = [
  digit(vec2(-0.8, 4.2), vec2(-3.2, 3.6), vec2(-4.9, 1.3), 1.1),
  digit(vec2(-1.3, 1), vec2(-2.2, -1.8), vec2(-3.1, -4.2), 0.76),
  digit(vec2(-0.1, 0.5), vec2(-0.2, -2.6), vec2(-0.3, -5.3), 0.76),
  digit(vec2(1.1, 0.6), vec2(1.8, -2.2), vec2(2.5, -4.6), 0.74),
  digit(vec2(2, 1.6), vec2(3.5, -0.3), vec2(4.8, -2.2), 0.7),
  shapes.line(vec2(0.3, 3.6), vec2(0.3, 1.9), 2.35, 2.6, Style {}),
]

fn digit(root: Vec2, knuckle: Vec2, tip: Vec2, radius: F32) -> Mark {
  shapes.curve(root, knuckle, tip, vec3(radius, 0.62, 0.62), Style {})
}

// It's nearer than any scenery, so nothing that's painted later can cover it. Its edge shows it
// against paint of its own tone, and against the bare plaster before the night has been painted.
fn print_at(at: Vec2, is_pale: Bool) -> List<Mark> {
  claim result.size == stroke_count

  (thin, thick) = (Style { tone: 0.04, nearness: 6 }, Style { tone: 0.9, nearness: 6 })
  (edge, fill) = if is_pale { (thick, thin) } else { (thin, thick) }
  place = Placement { at, angle: (shading.noise(at) - 0.5) * 0.7 }
  place.marks(
    parts.map(part => Mark { ..part, radii: part.radii + 0.4, style: edge })
      + parts.map(part => Mark { ..part, style: fill })
  )
}

// The places that a hand may have its middle. The tree of the scene before reaches in from the
// left, the round window may cover the lower left, and a phone shows nothing much further right.
const places: List<Vec2> =
  List.filled_by(20 * 12, k => vec2(F32(k % 20) * 5 + 47, F32(k / 20) * 4.5 + 11))

data Box { low: Vec2, high: Vec2 }

// All of a mark's paint is in this, since a curve keeps between its three points, and a ribbon's
// rough edge adds less than a unit. A flat brush hangs below its curve.
fn box_of(mark: Mark) -> Box {
  (low, high) = (mark.from.min(mark.via).min(mark.to), mark.from.max(mark.via).max(mark.to))
  radius = mark.radii.max_abs_component()
  if mark.style.brush == :flat {
    return Box { low: low - 1, high: high + vec2(0, radius * 2) + 1 }
  }

  Box { low: low - (radius + 1), high: high + (radius + 1) }
}

fn Box.is_apart_from(self, other: Box) -> Bool {
  @high.x < other.low.x or other.high.x < @low.x or @high.y < other.low.y or other.high.y < @low.y
}

fn Box.shared_area(self, other: Box) -> F32 {
  size = (@high.min(other.high) - @low.max(other.low)).max(Vec2.zero())
  size.x * size.y
}

// A hand in the emptiest place that's clear of every animal, unless there's no such place.
pub fn plan_for(scene: [Planned]) -> List<Mark>? {
  claim if result is some(hand) {
    hand.size == stroke_count and every plan in scene {
      if plan.is_animal {
        every mark in hand { box_of(mark).is_apart_from(box_of(plan.mark)) }
      }
    }
  }

  solids = scene.filter(plan => plan.mark.style.brush != :wash).map(plan => box_of(plan.mark))
  is_pale = scene.any(darkens_sky)
  for (_, at) in places.map(at => (clutter(at, solids), at)).sorted_by(((busy, _)) => busy) {
    hand = print_at(at, is_pale)
    if scene.all(plan => not plan.is_animal or is_clear(hand, box_of(plan.mark))) { return hand }
  }

  none
}

fn is_clear(hand: [Mark], box: Box) -> Bool { hand.all(mark => box_of(mark).is_apart_from(box)) }

// A day's sky is washed with the pale vein, and a night's with the band itself.
fn darkens_sky(plan: Planned) -> Bool {
  plan.mark.style.brush == :wash and plan.coat == :earth and plan.mark.style.tone > 0.5
}

// How much is painted at a place and just around it. Of two that are as empty, the one that's
// nearer the middle of the sky counts for less.
fn clutter(at: Vec2, solids: [Box]) -> Int {
  around = Box { low: at - 8, high: at + 8 }
  (solids.sum(box => around.shared_area(box)) + (at - vec2(90, 26)).length() * 0.3).to_int_clamped()
}
