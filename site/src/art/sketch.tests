test "each mark is given a grain of the mineral that it waits for" {
  var plan = Sketch(1, 0)
  (sun, cloud, animal) = (
    shapes.dab(vec2(1, 1), 1, Style {}),
    shapes.dab(vec2(2, 2), 1, Style {}),
    shapes.dab(vec2(3, 3), 1, Style {}),
  )
  plan.add(:accent, sun)
  plan.add(:air, cloud)
  plan.add(:figure, animal)
  (marks, grains) = (plan.fit(0), strata.grains())
  expect marks.size == 800
  expect [sun, cloud, animal].map(mark => marks.find(mark).map(k => grains[k]))
    == [:cinnabar, :sienna, :ochre]
}
