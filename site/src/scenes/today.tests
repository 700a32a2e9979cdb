import ../rules/strata

test "the pebble's heart can pay for the last scene, whichever animals it remembers" {
  var scene = Sketch(1, strata.last_scene)
  compose(edit scene, List.filled(5, each(Species.all)))
  for layer in strata.layers(strata.last_scene) {
    expect scene.marks_in(layer.pigment, :heart).size <= layer.grains
  }
}
