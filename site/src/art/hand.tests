import ../figures/outlines { Disc, discs }
import ../scenes/sketches { Pick, hosts_picked }
import ../story/itinerary
import ./sketch { Sketch }
import ../rules/strata

pub fn hand_in(scene: Sketch) -> List<Mark> {
  plan_for(scene.planned) else panic("there's no place for a hand")
}

test "a hand is in one piece, an eighth of the wall high, and has five digits that stand apart" {
  hand = print_at(each(places[0], places[77], places[200]), false)
  (tops, bottoms) = (
    discs(hand).map(disc => disc.at.y - disc.radius),
    discs(hand).map(disc => disc.at.y + disc.radius),
  )
  expect 11.5 < (bottoms.max() else 0) - (tops.min() else 0) < 13.5

  fill = hand[6..]
  expect outlines.is_one_piece(fill)
  for k, finger in fill[..5] {
    rest = discs(fill[..k] + fill[k + 1..])
    expect not (Disc { at: finger.to, radius: finger.radius(1) + 1 }).touches(rest)
  }
}

test "every scene has a place for a hand, where it touches no animal and nothing covers it" (
  seed: Int,
  pick: Pick,
) {
  set_time_limit(10m)
  var overhang = List<Disc>()
  for number in 0..=strata.last_scene {
    var scene = sketches.in_mural(hosts_picked([pick; 4]), seed, number)
    (hand, painted) = (hand_in(scene), scene.fit(number))
    animals = discs(scene.planned.filter(plan => plan.is_animal).map(plan => plan.mark))
    near = (animals + overhang).filter(disc => (disc.at - hand[0].from).length() < disc.radius + 16)
    for disc in discs(hand) {
      expect not disc.touches(near)
      expect 39 < disc.at.x < 150 and 4 < disc.at.y < 67
    }

    expect painted.all(mark => mark.style.nearness < hand[0].style.nearness)

    // A scene is drawn over the next. Its broad brushes run dry well short of any hand.
    overhang = discs(
      Placement { at: vec2(-sketch.width, 0) }.marks(
        painted.filter(mark => mark.to.x > 150 and mark.style.brush is not :flat | :wash)
      )
    )
  }
}

test "a hand is pale under the three dark skies, and dark under all the others" {
  (seed, hosts) = (each(0, 1), hosts_picked([0; 4]))
  for number in 0..=strata.last_scene {
    is_night = hosts.get(number / 4) is some(kind)
      and itinerary.setting_of(seed, number, kind) is :snow | :night_lake | :comet
    hand = hand_in(sketches.in_mural(hosts, seed, number))
    (edge, fill) = (hand[0].style.tone, hand[11].style.tone)
    expect if is_night { fill < 0.1 and edge >= 0.9 } else { fill >= 0.9 and edge < 0.1 }
  }
}

test "a hand goes on scenery sooner than on an animal, and nowhere if animals fill the wall" {
  var scene = Sketch(1, 0)
  scene.add_animal(:figure, [shapes.dab(vec2(70, 40), 45, Style {})])
  for _ in 0..5 { scene.add(:leaf, shapes.dab(vec2(150, 40), 35, Style {})) }
  expect hand_in(scene).all(mark => mark.from.x > 115)

  scene.add_animal(:accent, [shapes.dab(vec2(150, 40), 35, Style {})])
  expect plan_for(scene.planned) == none
}

// Where to look for a hand in a picture: in its palm and each digit, and between the digits.
pub data Probe { palm: Vec2, inside: List<Vec2>, between: List<Vec2> }

pub const probes: List<Probe> = places.map(at => {
  fill = print_at(at, false)[6..]
  (palm, tips) = (fill[5].point(0.5), fill[..5].map(finger => finger.point(0.9)))
  Probe {
    palm,
    inside: tips + [palm],
    between: List.filled_by(4, k => tips[k].mix(tips[k + 1], 0.5)),
  }
})
