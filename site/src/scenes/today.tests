import ../figures/outlines { discs }
import ../rules/strata
import ../story/itinerary

test "the pebble's heart can pay for the last scene, whichever animals it remembers" {
  var scene = Sketch(1, strata.last_scene)
  compose(edit scene, List.filled(5, each(Species.all)))
  for layer in strata.layers(strata.last_scene) {
    expect scene.marks_in(layer.pigment, :heart).size <= layer.grains
  }
}

test "a cloud is in one piece, and lacks only the fine parts of the animal's portrait" {
  kind = each(Species.all)
  var scene = Sketch(1, strata.last_scene)
  remember(edit scene, kind, cloud_of(0))
  cloud = scene.marks_in(:malachite, :heart)
  expect outlines.first_lost(outlines.portrait_of(kind, Pose {}), cloud, cloud_of(0)) == none
  expect outlines.is_one_piece(cloud)
}

test "the Ankylosaurus's club isn't hidden by the cloud beside it" {
  var scene = Sketch(1, strata.last_scene)
  compose(edit scene, [:diplodocus, :brachiosaurus, :amargasaurus, :gallimimus, :ankylosaurus])
  club = cloud_of(4).marks(Figure(Species.ankylosaurus.anatomy(), Pose {}).crests)
  banks = discs(scene.marks_in(:turquoise, :heart).filter(mark => mark.style.brush == :round))
  expect not discs(club).any(disc => disc.touches(banks))
}
