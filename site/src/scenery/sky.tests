test "a pterosaur keeps every stroke, even above the wall" {
  var scene = Sketch(1, 0)
  flock(edit scene, vec2(80, -30), 3, 4)
  expect scene.marks_in(:ochre, :ochre).size == 3 * 4
}
