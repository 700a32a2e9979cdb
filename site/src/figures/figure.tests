import ./species { Species }

test "every animal can bring its mouth down to the ground" {
  body = each(Species.all).anatomy()
  expect Figure(body, Pose {}).mouth.y < -15
  expect -5 < Figure(body, Pose { stoop: 1 }).mouth.y < 0
}

test "every animal keeps a foot on the ground as it walks, and none goes through it" {
  animal = Figure(each(Species.all).anatomy(), Pose { stride: F32(each(0..7)) })
  lowest = (animal.near_limbs + animal.far_limbs).map(limb => limb.to.y).max() else panic("no legs")
  expect -0.5 < lowest <= 0
}
