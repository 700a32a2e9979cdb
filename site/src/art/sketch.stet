// The plan for one scene, and how it's fitted to the grains that will pay for it.
import shading { saturate, vec2 }
import ../chance { Chance }
import ../rules/mark { Mark, Style }
import ../rules/strata { Band, Pigment, SceneId }
import ./shapes

// A scene has its own units, with y running down from the top of the wall.
pub const width: F32 = 160
pub const height: F32 = 100
pub const ground: F32 = 86
pub const wall_length = F32(strata.last_scene + 1) * width

// Each scene trails off this far into the place for the next, which is then painted around it.
pub const overhang: F32 = 16

// What a mark is a part of. The coats are painted in this order.
pub type Coat = figure | earth | leaf | air | accent

// An animal's mark is painted even if it's off the wall, and no handprint covers it. It may be in
// any coat: a crest waits for the bright vein, and a pterosaur is painted with the leaves.
pub data Planned { coat: Coat, mark: Mark, is_animal: Bool }

pub type Sketch { pub chance: Chance, pub readonly planned: List<Planned> = [] }

pub fn Sketch.new(seed: Int, scene: Int) -> Sketch {
  Sketch { chance: Chance(seed, stream: scene) }
}

// Adds scenery. The figure coat is for animals alone.
pub fn Sketch.add(edit self, coat: Coat, mark: Mark) {
  require coat != :figure

  @planned.push(Planned { coat, mark, is_animal: false })
}

pub fn Sketch.add_all(edit self, coat: Coat, marks: [Mark]) {
  for mark in marks { @add(coat, mark) }
}

// This is the only way that a mark becomes an animal's. The child counts as one.
pub fn Sketch.add_animal(edit self, coat: Coat, marks: [Mark]) {
  claim identical(
    @planned,
    old @planned + marks.map(mark => Planned { coat, mark, is_animal: true }),
  )

  @planned += marks.map(mark => Planned { coat, mark, is_animal: true })
}

pub fn Sketch.between(edit self, low: F32, high: F32) -> F32 { @chance.between(low, high) }

pub fn Sketch.within(edit self, reach: F32) -> F32 { @chance.within(reach) }

// The mineral that a coat waits for.
pub fn pigment_for(coat: Coat, band: Band) -> Pigment {
  match coat {
    :earth if band == :heart => :ochre
    :leaf if band == :heart => :malachite
    :figure | :earth | :leaf => band.main
    :air => band.air
    :accent => band.accent
  }
}

spec fn is_among(wanted: Mark, marks: [Mark]) -> Bool {
  any mark in marks { identical(mark, wanted) }
}

// A tall tree may have whole boughs above the wall, and a low fern whole fronds below it.
fn is_on_wall(mark: Mark) -> Bool {
  [F32(0), 0.2, 0.4, 0.5, 0.6, 0.8, 1].any(t => {
    (at, radius) = (mark.point(t), mark.radius(t))
    at.x > 0 and -radius < at.y < height + radius
  })
}

fn Planned.is_kept(self) -> Bool { @is_animal or is_on_wall(@mark) }

// The marks that wait for a mineral. No grain is spent on scenery that nobody could see.
pub fn Sketch.marks_in(self, pigment: Pigment, band: Band) -> List<Mark> {
  claim every plan in @planned {
    if pigment_for(plan.coat, band) == pigment and plan.is_kept() { is_among(plan.mark, result) }
  }

  @planned
    .filter(plan => pigment_for(plan.coat, band) == pigment and plan.is_kept())
    .sorted_by(plan => Int(plan.coat))
    .map(plan => plan.mark)
}

// Whether each of a scene's layers has a grain for every mark that waits for it.
pub fn Sketch.is_affordable(self, scene: SceneId) -> Bool {
  band = strata.band_of(scene)
  strata.layers(scene).all(layer => @marks_in(layer.pigment, band).size <= layer.grains)
}

// The turns of the marks that one layer pays for. Those from `first_spare` on are only retouching.
pub data Course { first: Size, first_spare: Size, end: Size }

pub fn Sketch.courses(self, scene: SceneId) -> List<Course> {
  // They follow one another, and each is as long as its layer.
  claim result.size == strata.layers(scene).size and result[0].first == 0
  claim every depth, course in result {
    course.end == course.first + strata.layers(scene)[depth].grains
      and (depth == 0 or course.first == result[depth - 1].end)
  }

  List.filled_by(strata.layers(scene).size, depth => @course(scene, depth))
}

fn Sketch.course(self, scene: SceneId, depth: Size) -> Course {
  (layers, band) = (strata.layers(scene), strata.band_of(scene))
  (first, layer) = (layers[..depth].sum(outer => outer.grains), layers[depth])
  planned = @marks_in(layer.pigment, band).size
  Course { first, first_spare: first + planned, end: first + layer.grains }
}

// One mark for each grain of the scene's layers, in the order that they'll wear away. So the sky
// waits for the pale vein, and the sun for the bright one. Spare grains go to retouching. A plan
// that costs too much is a bug in its scene, so it's refused and not cut short.
pub fn Sketch.fit(edit self, scene: SceneId) -> List<Mark> {
  require @is_affordable(scene)
  claim result.size == strata.grains_per_scene

  // No animal ever loses a stroke, wherever that is.
  claim every plan in @planned {
    if plan.is_animal { is_among(plan.mark, result) }
  }

  // Nor is any scenery left out that was planned for the wall.
  claim every plan in @planned {
    if is_on_wall(plan.mark) { is_among(plan.mark, result) }
  }

  // The marks that were planned for each layer come before any that `courses` calls spare.
  claim every depth, course in (old self).courses(scene) {
    identical(
      result[course.first..course.first_spare],
      (old self).marks_in(strata.layers(scene)[depth].pigment, strata.band_of(scene)),
    )
  }

  (layers, band) = (strata.layers(scene), strata.band_of(scene))
  var fitted = List<Mark>()
  for depth, layer in layers {
    invariant every plan in @planned {
      every outer in 0..depth {
        if layers[outer].pigment == pigment_for(plan.coat, band) and plan.is_kept() {
          is_among(plan.mark, fitted)
        }
      }
    }

    invariant fitted.size == layers[..depth].sum(outer => outer.grains)
    invariant every outer in 0..depth {
      first = layers[..outer].sum(above => above.grains)
      marks = (old self).marks_in(layers[outer].pigment, band)
      first + marks.size <= fitted.size and identical(fitted[first..first + marks.size], marks)
    }

    fitted += retouched(edit @chance, @marks_in(layer.pigment, band), layer.grains)
  }

  prove every plan in @planned {
    if plan.is_kept() { is_among(plan.mark, fitted) }
  }

  fitted
}

// The marks, and then as much retouching as will use up the grains.
fn retouched(edit chance: Chance, marks: [Mark], grains: Size) -> List<Mark> {
  proved require marks.size <= grains
  claim result.size == grains and identical(result[..marks.size], marks)

  broad = marks.filter(mark => mark.style.brush is :flat | :wash and mark.from.x < width)
  marks + List.filled_by(grains - marks.size, _ => retouch(edit chance, broad))
}

// A short stroke over one of the broad ones, or a glint on the ground if there aren't any.
fn retouch(edit chance: Chance, broad: [Mark]) -> Mark {
  if broad.is_empty() {
    from = vec2(chance.between(6, width), chance.between(ground + 2, height))
    glint = Style { tone: chance.between(0.3, 0.6), nearness: 2 }
    return shapes.sweep(from, from + vec2(chance.between(1, 3), 0), 0.05, 0.22, glint)
  }

  // It keeps to the part of that stroke that's on the wall, and out of the overhang, where the
  // stroke has run dry.
  under = broad[chance.below(broad.size)]
  (first, last) = (fraction_at(under, 0), fraction_at(under, width))
  t = chance.between(first, last)
  radius = under.radius(t)
  middle = under.point(t) + vec2(0, radius * (if under.style.brush == :flat { 1 } else { 0.4 }))
  (top, bottom) = (middle.y - radius * 0.9, middle.y + radius * 0.1)
  at = vec2(max(middle.x, 0), chance.between(top.clamp(0, height), bottom.clamp(0, height)))
  across = (at.y - middle.y) / radius
  reach = under.heading(t) * chance.between(1, 4)
  tone = under.style.tone - under.style.shade * across + chance.between(-0.1, 0.13)
  style = Style { tone, nearness: under.style.nearness }
  shapes.sweep(at - reach, at + reach, 0.03, chance.between(0.15, 0.5), style)
}

// About how far along a broad stroke it comes to a place on the wall. They all run left to right.
fn fraction_at(mark: Mark, x: F32) -> F32 {
  saturate((x - mark.from.x) / (mark.to.x - mark.from.x))
}
