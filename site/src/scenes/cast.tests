// Tests of each host's own scene: who is in it, what can be seen of them, and what they're doing.
import shading { vec2 }
import ../figures/outlines { Disc, discs, unstyled }
import ../rules/mark { Mark }
import ../rules/strata { Band }
import ../story/itinerary
import ./sketches { fitted }

const owners: List<Species> = Species.all.filter(kind => setting.own_scene(kind) is not none)

fn scene_of(kind: Species) -> Setting { setting.own_scene(kind) else panic("it has no scene") }

// A figure where it stands in the scene.
data Placed { figure: Figure, place: Placement }

fn host(kind: Species) -> Placed {
  Placed { figure: Figure(kind.anatomy(), scene_of(kind).pose()), place: scene_of(kind).place() }
}

fn others(kind: Species) -> List<Placed> {
  of(scene_of(kind)).map(one => Placed { figure: one.figure(), place: one.place })
}

fn Placed.head(self) -> List<Mark> { @place.marks(@figure.head) }

fn Placed.legs(self) -> List<Mark> { @place.marks(@figure.near_limbs + @figure.far_limbs) }

fn Placed.trunk(self) -> List<Mark> { @place.marks(@figure.spine) }

fn Placed.mouth(self) -> Vec2 { @place.point(@figure.mouth) }

fn Placed.tail_tip(self) -> Vec2 { @trunk()[0].from }

fn own_sketch(kind: Species, seed: Int) -> Sketch {
  sketches.of_setting(scene_of(kind), kind, seed, 5)
}

fn strokes(kind: Species, seed: Int = 1) -> List<Mark> { fitted(own_sketch(kind, seed), 5) }

// The stroke that paints a part of a figure.
fn stroke_for(part: Mark, painted: [Mark]) -> Mark {
  painted.first_where(mark => unstyled(mark) == unstyled(part)) else panic("it isn't painted")
}

test "the bodies, heads and legs of the others come after the host's, and before any scenery" {
  kind = each(owners)
  scenery = own_sketch(kind, 1).planned.filter(plan => not plan.is_animal).map(plan => plan.mark)
  painted = strokes(kind)
  first_scenery = painted.find_where(mark => scenery.has(mark)) else panic("there's no scenery")
  early = painted[40..first_scenery].map(unstyled)
  for other in others(kind) {
    for part in other.trunk() + other.head() + other.legs() { expect early.has(unstyled(part)) }
  }
}

test "the others differ from the host in tone" {
  kind = each(owners)
  painted = strokes(kind)
  tone = stroke_for(host(kind).head()[0], painted).style.tone
  for other in others(kind) {
    expect (stroke_for(other.head()[0], painted).style.tone - tone).abs() >= 0.25
  }
}

// A trunk is so long that its usual eleven discs would leave gaps.
fn close_discs(mark: Mark) -> List<Disc> {
  outlines.discs_along(mark, max(mark.length().to_int_clamped(), 10))
}

// How much of the parts' length has nearer paint over its middle.
fn hidden_share(parts: [Mark], painted: [Mark], nearness: F32) -> F32 {
  nearer = painted.filter(mark => mark.style.nearness > nearness).flat_map(close_discs)
  middles = discs(parts).map(disc => Disc { at: disc.at, radius: 0 })
  F32(middles.count(middle => middle.touches(nearer))) / F32(middles.size)
}

test "nothing hides the host's head, or what tells its species" (seed: Int) {
  set_time_limit(5m)
  for kind in owners {
    (sitter, own) = (host(kind), outlines.portrait_of(kind, scene_of(kind).pose()))
    portrait = sitter.place.marks(own).map(unstyled)
    rest = strokes(kind, seed: seed).filter(mark => not portrait.has(unstyled(mark)))

    // What's in its mouth may lie just behind its head, and in front of the rest of it.
    expect hidden_share(sitter.head(), rest, 0.05) == 0
    telling = sitter.place.marks(setting.telling_parts(kind, sitter.figure))
    expect hidden_share(telling.filter(part => not sitter.head().has(part)), rest, -0.03) == 0
  }
}

test "nor does the tree at the end of the scene before hide any head" (seed: Int) {
  set_time_limit(5m)
  for band in Band.all {
    for kind in itinerary.passersby(band) {
      before = sketches.of_setting(itinerary.life(seed, band, kind)[0], kind, seed, 4)
      overhang = Placement { at: vec2(-sketch.width, 0) }.marks(fitted(before, 4))
        .filter(mark => max(mark.from.x, mark.to.x) > 0 and mark.style.brush is not :flat | :wash)
      heads = (others(kind) + [host(kind)]).flat_map(Placed.head)
      expect hidden_share(heads, overhang, -100) == 0
    }
  }
}

test "the head of each of the others can be made out" (seed: Int) {
  set_time_limit(5m)
  for kind in owners {
    painted = strokes(kind, seed: seed)
    for other in others(kind) {
      nearness = stroke_for(other.head()[0], painted).style.nearness
      expect hidden_share(other.head()[..1], painted, nearness + 0.045) < 0.1
    }
  }
}

test "every animal is wholly within its scene" (seed: Int) {
  for kind in owners {
    marks = own_sketch(kind, seed).planned.filter(plan => plan.is_animal).map(plan => plan.mark)
    for disc in discs(marks) {
      expect disc.radius < disc.at.x < sketch.width and 0 < disc.at.y < sketch.height
    }
  }
}

test "the Allosaurus's jaws are over the tail of a Stegosaurus that runs from it" {
  [prey] = others(:allosaurus) else panic("there's one")
  expect of(:hunt)[0].kind == :stegosaurus and of(:hunt)[0].pose.run == 1
  expect prey.tail_tip().x < host(:allosaurus).mouth().x < prey.place.at.x < prey.mouth().x
}

test "the Brachiosaurus has leaves at its mouth, high above a Stegosaurus that grazes" {
  ([grazer], mouth) =
    (others(:brachiosaurus), host(:brachiosaurus).mouth()) else panic("there's one")
  expect of(:highest_leaves)[0].kind == :stegosaurus and mouth.y < 20 and grazer.mouth().y > 82
  leaves = strokes(:brachiosaurus).filter(mark => mark.style.brush == :comb)
  expect (Disc { at: mouth, radius: 1 }).touches(discs(leaves))
}

test "the Stegosaurus's tail is swung up to the jaws of an Allosaurus that shrinks back" {
  [attacker] = others(:stegosaurus) else panic("there's one")
  expect of(:tail_spikes)[0].kind == :allosaurus and of(:tail_spikes)[0].pose.lunge < 0
  expect (host(:stegosaurus).tail_tip() - attacker.mouth()).length() < 14
}

test "the Amargasaurus's spines point at a Spinosaurus, and its calf is behind it" {
  [hunter, calf] = others(:amargasaurus) else panic("there are two")
  guard = host(:amargasaurus)
  expect of(:guarding).map(one => one.kind) == [:spinosaurus, :amargasaurus]
  expect calf.mouth().x < guard.place.at.x < guard.mouth().x < hunter.mouth().x < hunter.place.at.x
  expect calf.place.scale < guard.place.scale / 2
  expect guard.figure.crests.count(spine => spine.to.x > spine.from.x) >= 5
}

// The bright flank of each fish, which is followed by the two halves of its tail.
fn fishes(seed: Int) -> List<Mark> {
  own = host(:spinosaurus).place
    .marks(outlines.portrait_of(:spinosaurus, Setting.fishing.pose()))
    .map(unstyled)
  own_sketch(:spinosaurus, seed).planned
    .filter(plan => plan.is_animal and plan.coat == :accent and not own.has(unstyled(plan.mark)))
    .map(plan => plan.mark)
    .chunks(3)
    .map(fish => fish[0])
}

test "the Spinosaurus has a fish in its jaws, which mostly shows, and more are underwater" (
  seed: Int,
) {
  (all, painted) = (fishes(seed), strokes(:spinosaurus, seed: seed))
  for jaw in host(:spinosaurus).head() {
    expect discs([all[0]]).any(disc => disc.touches(discs([jaw])))
  }

  expect hidden_share([all[0]], painted, 0.045) < 0.5
  expect all.size == 7 and discs(all[1..]).all(disc => disc.at.y - disc.radius > 72)
}

test "the Iguanodon stands on its hind legs, with a bough in its forefoot and both thumbs in the open" {
  (feeder, painted) = (host(:iguanodon), strokes(:iguanodon))
  forefoot = feeder.place.point(feeder.figure.near_limbs[7].to)
  scenery =
    own_sketch(:iguanodon, 1).planned.filter(plan => plan.coat == :leaf).map(plan => plan.mark)
  expect forefoot.y < 45
    and (Disc { at: forefoot, radius: 2 }).touches(
      discs(scenery.filter(mark => mark.length() > 40))
    )
  expect feeder.figure.thumbs.size == 2
  expect hidden_share(feeder.place.marks(feeder.figure.thumbs), painted, 0.085) == 0
}

test "the Styracosaurus's herd all face away from their young, who are in the middle" {
  herd = others(:styracosaurus) + [host(:styracosaurus)]
  (young, grown) =
    (herd.filter(one => one.place.scale < 0.3), herd.filter(one => one.place.scale > 0.4))
  expect young.size == 2 and grown.size == 4 and grown.count(one => one.place.facing < 0) == 2
  for guard in grown {
    expect young.all(calf => (guard.place.at.x - calf.place.at.x) * guard.place.facing > 15)
  }
}

test "the Parasaurolophus and its herd face each other across a gap, and each one's call is drawn" {
  (caller, herd) = (host(:parasaurolophus), others(:parasaurolophus))
  expect herd.size == 3
    and herd.all(one => one.place.facing < 0 and one.mouth().x > caller.mouth().x + 20)
  calls = own_sketch(:parasaurolophus, 1).planned
    .filter(plan => plan.coat == :accent and not plan.is_animal and plan.mark.style.brush == :round)
    .map(plan => plan.mark)
  for one in herd + [caller] {
    expect (Disc { at: one.mouth(), radius: 6 }).touches(discs(calls))
  }
}

test "the Gallimimus and all its flock have both feet off the ground" {
  flock = others(:gallimimus) + [host(:gallimimus)]
  expect flock.size == 4
  for runner in flock {
    expect discs(runner.legs())
      .all(disc => disc.at.y + disc.radius < runner.place.at.y - 5 * runner.place.scale)
  }
}

test "the Tyrannosaurus has its tail among the trees, and its jaws at a Triceratops" {
  ([prey], hunter) = (others(:tyrannosaurus), host(:tyrannosaurus)) else panic("there's one")
  expect of(:ambush)[0].kind == :triceratops and 0 < prey.mouth().x - hunter.mouth().x < 12
  expect hidden_share(hunter.trunk()[..2], strokes(:tyrannosaurus), 0.5) > 0.1
}

test "the two Triceratops have their heads down and their horns crossed" {
  ([rival], shover) = (others(:triceratops), host(:triceratops)) else panic("there's one")
  expect of(:locked_horns)[0].kind == :triceratops and rival.place.facing < 0
  theirs = discs(rival.place.marks(rival.figure.horns))
  expect discs(shover.place.marks(shover.figure.horns)).any(disc => disc.touches(theirs))
  expect shover.figure.mouth.y > Figure(Species.triceratops.anatomy(), Pose {}).mouth.y + 8
}

test "the Ankylosaurus's club is at a Tyrannosaurus's shin" {
  ([attacker], defender) = (others(:ankylosaurus), host(:ankylosaurus)) else panic("there's one")
  shin = attacker.place.mark(attacker.figure.far_limbs[2])
  club = discs(defender.place.marks(defender.figure.crests))
  expect of(:club)[0].kind == :tyrannosaurus and club.any(disc => disc.touches(discs([shin])))
}
