import ../figures/species { Species }
import ../rules/strata { Layer, SceneId }
import ../story/itinerary

// The layers that have more marks waiting for them than they have grains.
fn overspent(setting: Setting, kind: Species, seed: Int, number: SceneId) -> List<Layer> {
  var scene = Sketch(seed, number)
  setting.compose(edit scene, kind.anatomy())
  band = strata.band_of(number)
  strata.layers(number).filter(layer => scene.marks_in(layer.pigment, band).size > layer.grains)
}

test "the pebble can pay for every scene, whichever animal is in it" {
  setting = each(Setting.all)
  for kind in Species.all { expect overspent(setting, kind, Int(kind), 0) == [] }
}

test "the host's whole body, head and legs are among a scene's first thirty strokes" {
  setting = each(Setting.all)
  for kind in Species.all {
    var scene = Sketch(1, 0)
    setting.compose(edit scene, kind.anatomy())
    first = scene.fit(0)[..30].map(mark => (mark.from, mark.to, mark.radii))
    host = Figure(kind.anatomy(), setting.pose())
    for mark in setting.place().marks(host.spine + host.head + host.near_limbs + host.far_limbs) {
      expect first.has((mark.from, mark.to, mark.radii))
    }
  }
}

type AnimalScene = Int where 0 <= it < strata.last_scene

test "no seed plans more than any layer can pay for, wherever a scene is put" (
  setting: Setting,
  kind: Species,
  seed: Int,
  number: AnimalScene,
) {
  expect overspent(setting, kind, seed, number) == []
}

test "every scene that a story can come to is paid for, whatever the seed" (seed: Int) {
  for number in 0..strata.last_scene {
    hosts: List<Species> = if number < strata.scenes_per_life {
      [:diplodocus]
    } else {
      itinerary.passersby(strata.band_of(number))
    }

    for kind in hosts {
      expect overspent(itinerary.setting_of(number, kind), kind, seed, number) == []
    }
  }
}
