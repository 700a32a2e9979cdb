import ./species { Species }

test "every animal can bring its mouth down to the ground" {
  body = each(Species.all).anatomy()
  expect Figure(body, Pose {}).mouth.y < -15
  expect -5 < Figure(body, Pose { stoop: 1 }).mouth.y < 0
}

test "every animal keeps a foot on the ground as it walks, and none goes through it" {
  animal = Figure(each(Species.all).anatomy(), Pose { stride: F32(each(0..7)) })
  lowest = (animal.near_limbs + animal.far_limbs).map(limb => limb.to.y).max() else panic("no legs")
  expect -0.5 < lowest <= 0
}

// How far the lowest of these marks is above the ground.
fn clearance(marks: [Mark]) -> F32 { -(marks.map(mark => mark.to.y).max() else panic("no marks")) }

test "a run keeps the leading foot on the ground, and a leap takes every foot off it" {
  body = each(Species.all).anatomy()
  (running, leaping) = (Figure(body, Pose { run: 1 }), Figure(body, Pose { run: 1, leap: 1 }))
  expect 0 <= clearance(running.near_limbs + running.far_limbs) < 0.5
  expect clearance(leaping.near_limbs + leaping.far_limbs) > 8
}

test "an animal that rears stands on its hind feet, with its forefeet and head raised" {
  body = each(Species.all).anatomy()
  (standing, reared) = (Figure(body, Pose {}), Figure(body, Pose { rear: 1 }))
  expect 0 <= clearance(reared.near_limbs) < 0.5
  expect clearance(reared.near_limbs[reared.near_limbs.size - 3..]) > 20
  expect reared.mouth.y < standing.mouth.y - 8
}

test "only an Iguanodon has thumb spikes, and they show when it rears" {
  kind = each(Species.all)
  expect Figure(kind.anatomy(), Pose {}).thumbs == []
  expect Figure(kind.anatomy(), Pose { rear: 1 }).thumbs.size
    == (if kind == :iguanodon { 2 } else { 0 })
}

test "a swing takes the tail's tip up or down, and a bow lowers the nose" {
  body = each(Species.all).anatomy()
  [up, level, down] =
    [F32(1), 0, -0.5].map(swing => Figure(body, Pose { swing }).spine[0].from.y) else panic("three")
  expect up < level - 15 and down > level + 8
  expect Figure(body, Pose { bow: 1 }).mouth.y > Figure(body, Pose {}).mouth.y
}
