test "the Allosaurus coughs up the stone in its own age" {
  set_time_limit(2m)
  var world = World(1)
  while Caption(world).title != "Out it comes" {
    if not world.choices().is_empty() { world.choose(:allosaurus) }
    world.advance(0.5)
  }

  expect Caption(world).detail.starts_with("150 million years ago")
}

fn date_shown(world: World) -> Text { Caption(world).detail.cut_text(" · ").0 }

test "the date moves on only as the seasons begin, with or without the whole mural" {
  set_time_limit(5m)
  var world = World(1), changes = List<Text>()
  pick = each(0..3)
  while world.story.act != :ended {
    before = date_shown(world)
    if world.choices().get(pick) is some(animal) { world.choose(animal) }
    world.advance(0.25)
    present = date_shown(world)
    if present != before { changes.push(Caption(world).title) }

    world.shows_whole_mural = true
    expect date_shown(world) == present
    world.shows_whole_mural = false
  }

  expect changes == List.filled(5, "Autumn comes to the river")
}
