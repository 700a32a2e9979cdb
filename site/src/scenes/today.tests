import ../figures/outlines { discs, unstyled }
import ../rules/strata
import ../story/itinerary

test "the pebble's heart can pay for the last scene, whichever animals it remembers" {
  var scene = Sketch(1, strata.last_scene)
  compose(edit scene, List.filled(5, each(Species.all)))
  for layer in strata.layers(strata.last_scene) {
    expect scene.marks_in(layer.pigment, :heart).size <= layer.grains
  }
}

test "the whole child is among her scene's first thirty strokes" {
  var scene = Sketch(1, strata.last_scene)
  compose(edit scene, Species.all[..5])
  first = scene.fit(strata.last_scene)[..30].map(unstyled)
  for mark in place.marks(child.silhouette(stance)) { expect first.has(unstyled(mark)) }
}

test "a cloud is in one piece, and lacks only the fine parts of the animal's portrait" {
  kind = each(Species.all)
  var scene = Sketch(1, strata.last_scene)
  remember(edit scene, kind, cloud_of(0))
  cloud = scene.marks_in(:malachite, :heart)
  expect outlines.first_lost(outlines.portrait_of(kind, Pose {}), cloud, cloud_of(0)) == none
  expect outlines.is_one_piece(cloud)
}

test "a cloud keeps every stroke, even above the wall" {
  var scene = Sketch(1, strata.last_scene)
  remember(edit scene, each(Species.all), Placement { at: vec2(80, -20), scale: 0.26 })
  expect scene.marks_in(:malachite, :heart).size
    == scene.planned.count(plan => plan.coat == :leaf)
    > 20
}

test "the Ankylosaurus's club isn't hidden by the cloud beside it" {
  var scene = Sketch(1, strata.last_scene)
  compose(edit scene, [:diplodocus, :brachiosaurus, :amargasaurus, :gallimimus, :ankylosaurus])
  club = cloud_of(4).marks(Figure(Species.ankylosaurus.anatomy(), Pose {}).crests)
  banks = discs(scene.marks_in(:turquoise, :heart).filter(mark => mark.style.brush == :round))
  expect not discs(club).any(disc => disc.touches(banks))
}

type Pick = Int where 0 <= it < 3

test "whoever was chosen, the scene is paid for, and each cloud stands clear against the sky" (
  picks: (Pick, Pick, Pick, Pick),
  seed: Int,
) {
  var carriers: List<Species> = [:diplodocus], scene = Sketch(seed, strata.last_scene)
  for k, pick in [picks.0, picks.1, picks.2, picks.3] {
    carriers.push(itinerary.passersby(strata.Band.all[k + 1])[pick])
  }

  compose(edit scene, carriers)
  for layer in strata.layers(strata.last_scene) {
    expect scene.marks_in(layer.pigment, :heart).size <= layer.grains
  }

  solid = scene.planned.map(plan => plan.mark).filter(mark => mark.style.brush != :wash)
  for life, kind in carriers {
    (cloud, animal) = (cloud_of(life), Figure(kind.anatomy(), Pose {}))
    own = cloud.marks(animal.silhouette()).map(mark => mark.from)
    others = discs(solid.filter(mark => not own.has(mark.from)))

    // The billows that it stands in may reach its belly.
    around = others.filter(disc => (disc.at - cloud.at).length() > 4)
    body = animal.spine + animal.head + animal.horns + animal.frills + animal.crests
    for disc in discs(cloud.marks(body)) {
      expect disc.at.y > disc.radius and not disc.touches(around)
    }
  }
}

test "every speck of the last scene becomes a stroke on the wall" (kind: Species, seed: Int) {
  var scene = Sketch(seed, strata.last_scene)
  compose(edit scene, List.filled(5, kind))
  expect outlines.off_the_wall(scene.fit(strata.last_scene)) == []
}
