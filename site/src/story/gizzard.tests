test "the stones stay in the window, and the pebble keeps turning and knocking" {
  stone = Pebble(1)
  vigor = F32(each(1, 3))
  var gizzard = Gizzard(each(1, 2), stone), turned: F32 = 0
  for _ in 0..20 {
    var knocks = 0
    for _ in 0..60 {
      gizzard.step(1.0 / 60.0, vigor, stone)
      if gizzard.contact is not none { knocks += 1 }
      turned += gizzard.pebble().spin.abs() / 60
    }

    expect knocks > 0
    expect gizzard.stones.all(tumbled => tumbled.at.length() + tumbled.radius < 1)
  }

  expect turned > 10
}
