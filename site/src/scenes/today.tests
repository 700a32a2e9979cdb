import ../figures/outlines { discs, unstyled }
import ../rules/strata
import ./sketches { Pick, fitted, hosts_picked, of_today }

test "the pebble's heart can pay for the last scene, whichever animals it remembers" {
  expect of_today(List.filled(5, each(Species.all)), 1).is_affordable(strata.last_scene)
}

test "the whole child is among her scene's first thirty strokes" {
  first = fitted(of_today(Species.all[..5], 1), strata.last_scene)[..30].map(unstyled)
  for mark in place.marks(child.silhouette(stance)) { expect first.has(unstyled(mark)) }
}

test "a cloud is in one piece, and lacks only the fine parts of the animal's portrait" {
  kind = each(Species.all)
  var scene = Sketch(1, strata.last_scene)
  remember(edit scene, kind, cloud_of(0))
  cloud = scene.marks_in(:malachite, :heart)
  expect outlines.first_lost(outlines.portrait_of(kind, Pose {}), cloud, cloud_of(0)) == none
  expect outlines.is_one_piece(cloud)
}

test "a cloud keeps every stroke, even above the wall" {
  var scene = Sketch(1, strata.last_scene)
  remember(edit scene, each(Species.all), Placement { at: vec2(80, -20), scale: 0.26 })
  expect scene.marks_in(:malachite, :heart).size
    == scene.planned.count(plan => plan.coat == :leaf)
    > 20
}

test "the Ankylosaurus's club isn't hidden by the cloud beside it" {
  scene = of_today([:diplodocus, :brachiosaurus, :amargasaurus, :gallimimus, :ankylosaurus], 1)
  club = cloud_of(4).marks(Figure(Species.ankylosaurus.anatomy(), Pose {}).crests)
  banks = discs(scene.marks_in(:turquoise, :heart).filter(mark => mark.style.brush == :round))
  expect not discs(club).any(disc => disc.touches(banks))
}

test "whoever was chosen, the scene is paid for, and each cloud stands clear against the sky" (
  picks: (Pick, Pick, Pick, Pick),
  seed: Int,
) {
  carriers = hosts_picked([picks.0, picks.1, picks.2, picks.3])
  scene = of_today(carriers, seed)
  expect scene.is_affordable(strata.last_scene)

  solid = scene.planned.map(plan => plan.mark).filter(mark => mark.style.brush != :wash)
  for life, kind in carriers {
    (cloud, animal) = (cloud_of(life), Figure(kind.anatomy(), Pose {}))
    own = cloud.marks(animal.silhouette()).map(mark => mark.from)
    others = discs(solid.filter(mark => not own.has(mark.from)))

    // The billows that it stands in may reach its belly.
    around = others.filter(disc => (disc.at - cloud.at).length() > 4)
    body = animal.spine + animal.head + animal.horns + animal.frills + animal.crests
    for disc in discs(cloud.marks(body)) {
      expect disc.at.y > disc.radius and not disc.touches(around)
    }
  }
}

test "every speck of the last scene becomes a stroke on the wall" (kind: Species, seed: Int) {
  scene = of_today(List.filled(5, kind), seed)
  expect outlines.off_the_wall(fitted(scene, strata.last_scene)) == []
}
