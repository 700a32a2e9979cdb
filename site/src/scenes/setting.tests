import ../figures/species { Species }
import ../rules/strata

test "the pebble can pay for every scene, whichever animal is in it" {
  setting = each(Setting.all)
  for kind in Species.all {
    var scene = Sketch(Int(kind), 0)
    setting.compose(edit scene, kind.anatomy())
    for layer in strata.layers(0) {
      expect scene.marks_in(layer.pigment, :ochre).size <= layer.grains
    }
  }
}

test "the host's whole body, head and legs are among a scene's first thirty strokes" {
  setting = each(Setting.all)
  for kind in Species.all {
    var scene = Sketch(1, 0)
    setting.compose(edit scene, kind.anatomy())
    first = scene.fit(0)[..30].map(mark => (mark.from, mark.to, mark.radii))
    host = Figure(kind.anatomy(), setting.pose())
    for mark in setting.place().marks(host.spine + host.head + host.near_limbs + host.far_limbs) {
      expect first.has((mark.from, mark.to, mark.radii))
    }
  }
}

test "no seed grows more plants than the pebble can pay for" (
  setting: Setting,
  kind: Species,
  seed: Int,
) {
  var scene = Sketch(seed, 0)
  setting.compose(edit scene, kind.anatomy())
  expect scene.marks_in(:ochre, :ochre).size <= strata.layers(0)[0].grains
}
