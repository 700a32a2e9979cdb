test "each mark is given a grain of the mineral that it waits for" {
  var plan = Sketch(1, 0)
  (sun, cloud, animal) = (
    shapes.dab(vec2(1, 1), 1, Style {}),
    shapes.dab(vec2(2, 2), 1, Style {}),
    shapes.dab(vec2(3, 3), 1, Style {}),
  )
  plan.add(:accent, sun)
  plan.add(:air, cloud)
  plan.add_animal(:figure, [animal])
  (marks, grains) = (plan.fit(0), strata.grains())
  expect marks.size == 800
  expect [sun, cloud, animal].map(mark => marks.find(mark).map(k => grains[k]))
    == [:cinnabar, :sienna, :ochre]
}

test "a mark that only reaches over the edge of the wall is kept, and one beyond it isn't" {
  var plan = Sketch(1, 0)
  kept = [vec2(80, -1.9), vec2(80, 101.9), vec2(0.1, 50), vec2(170, 50)]
  for at in kept[..] + [vec2(80, -2.1), vec2(80, 102.1), vec2(-2.1, 50)] {
    plan.add(:leaf, shapes.dab(at, 2, Style {}))
  }

  expect plan.marks_in(:ochre, :ochre).map(mark => mark.from) == kept
}

test "an animal keeps a mark that's off the wall, in any coat" {
  var plan = Sketch(1, 0)
  (tail, crest) = (shapes.dab(vec2(-9, 50), 2, Style {}), shapes.dab(vec2(80, -9), 2, Style {}))
  plan.add_animal(:figure, [tail])
  plan.add_animal(each(Coat.all), [crest])
  marks = plan.fit(0)
  expect marks.has(tail) and marks.has(crest)
}

fn add_dab(edit plan: Sketch, coat: Coat, at: shading.Vec2) {
  dab = shapes.dab(at, 1, Style {})
  if coat == :figure { plan.add_animal(coat, [dab]) } else { plan.add(coat, dab) }
}

// A plan that spends every grain of a scene, with all the coats mixed up and no two marks alike.
fn full_plan(scene: SceneId) -> Sketch {
  var plan = Sketch(1, scene)
  for layer in reverse strata.layers(scene) {
    coats = Coat.all.filter(coat => pigment_for(coat, strata.band_of(scene)) == layer.pigment)
    for k in 0..layer.grains {
      add_dab(edit plan, coats[k % coats.size], vec2(F32(plan.planned.size), 0))
    }
  }

  plan
}

test "in every scene, a plan can spend the last grain, and each mark still gets its own mineral" {
  scene: SceneId = each(0..=strata.last_scene)
  var plan = full_plan(scene)
  (marks, grains) = (plan.fit(scene), strata.grains())
  for planned in plan.planned {
    expect marks.find(planned.mark).map(k => grains[scene * 800 + k])
      == pigment_for(planned.coat, strata.band_of(scene))
  }
}

test "a plan with one mark too many can't be paid for, in any coat" {
  scene: SceneId = each(0, strata.last_scene)
  var plan = full_plan(scene)
  add_dab(edit plan, each(Coat.all), vec2(1, 1))
  expect not plan.is_affordable(scene)
}
