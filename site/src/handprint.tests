// Tests that a handprint shows on the screen, where it was asked for and nowhere else.
import shading { Vec2, vec2 }
import test_tabs { BrowserTab, becomes_true, css, wait }
import ./art/hand { Probe }
import ./art/sketch
import ./layout { Area }
import ./looking { brightness }
import ./render/studio { area_of, in_miniature, in_whole_mural }
import ./viewer {
  handprint, hurry_to, hurry_to_speck, let_pass, one_frame, open_world, slide_to, the_choice,
  the_end, title,
}

with test_tabs

// `scene` is where a scene is on the screen, and `at` is a place within it.
fn level(tab: BrowserTab, scene: Area, at: Vec2) -> Int {
  pixel = scene.top_left + at / vec2(sketch.width, sketch.height) * scene.size
  brightness(tab.color_at(css("canvas"), F64(pixel.x), F64(pixel.y)))
}

// Each place where a palm and five digits are all much darker than the gaps between the digits, or
// are all much paler.
fn hands_in(tab: BrowserTab, scene: Area) -> List<Probe> {
  hand.probes.filter(probe => [1, -1].any(sign => probe.inside.all(inside => {
    probe.between.all(gap => (level(tab, scene, gap) - level(tab, scene, inside)) * sign > 50)
  })))
}

fn in_view(tab: BrowserTab) -> Area {
  wall = area_of(tab, "#wall")
  size = vec2(sketch.width / sketch.height, 1) * wall.size.y
  Area { top_left: wall.center() - size / 2, size }
}

fn hands_on_wall(tab: BrowserTab) -> List<Probe> { hands_in(tab, in_view(tab)) }

fn go_a_third_into(tab: BrowserTab, scene: Int) { hurry_to_speck(tab, scene * 800 + 266) }

test "two hands stay in their scenes, the miniature and the whole mural, till another pebble is found" {
  set_time_limit(40m)
  tab = open_world()
  go_a_third_into(tab, 0)
  tab.resize(1280, 720)
  tab.click(handprint)
  expect tab.is_disabled(handprint)
  for _ in 0..5 { tab.press("m") }
  let_pass(tab, 5s, drawn: one_frame)
  first = hands_on_wall(tab)
  expect title(tab) == "Diplodocus: The fern plain" and first.size == 1

  go_a_third_into(tab, 1)
  expect title(tab) == "Diplodocus: The nesting ground" and not tab.is_disabled(handprint)
  tab.press("m")
  let_pass(tab, 5s, drawn: one_frame)
  second = hands_on_wall(tab)
  expect second.size == 1

  // The miniature is drawn only while the story moves.
  viewer.skip_to(tab, "She puts it in her pocket")
  hurry_to(tab, the_end)
  for scene, left in [first, second] {
    slide_to(tab, scene * 160 + 80, drawn: one_frame)
    expect hands_on_wall(tab) == left
  }

  // In the miniature a hand is only a dark spot. The marker is first moved out of its way.
  slide_to(tab, 800, drawn: one_frame)
  for scene, left in [first, second] {
    (cell, palm) = (in_miniature(tab, scene), left[0].palm)
    expect level(tab, cell, palm) + 50 < level(tab, cell, palm + vec2(0, 7))
  }

  tab.set_gpu_drawing(false)
  tab.resize(1920, 1200)
  tab.press("w")
  let_pass(tab, one_frame, drawn: one_frame)
  expect List.filled_by(21, scene => hands_in(tab, in_whole_mural(tab, scene, 20)))
    == [first, second][..] + List.filled(19, List<Probe>())

  tab.set_gpu_drawing(false)
  tab.resize(800, 528)
  tab.click("Back to now")
  wait(1500ms)
  tab.click("Find another pebble")
  go_a_third_into(tab, 1)
  slide_to(tab, 80, drawn: one_frame)
  expect title(tab) == "Diplodocus: The fern plain" and hands_on_wall(tab) == []
  tab.click("Back to now")
  tab.click(handprint)
  let_pass(tab, 5s, drawn: one_frame)
  expect hands_on_wall(tab).size == 1
}

fn sky(tab: BrowserTab) -> List<Int> {
  hand.probes.flat_map(probe => probe.inside.map(at => level(tab, in_view(tab), at)))
}

test "a press in a pause changes nothing on the wall, and its hand comes when the story goes on" {
  set_time_limit(20m)
  tab = open_world()
  go_a_third_into(tab, 0)
  tab.press("p")
  let_pass(tab, 1s)
  (before, spent) = (sky(tab), viewer.spent(tab))
  tab.press("m")
  expect tab.is_disabled(handprint)
  let_pass(tab, 1m)
  expect sky(tab) == before and viewer.spent(tab) == spent and hands_on_wall(tab) == []
  tab.press("p")
  let_pass(tab, 5s)
  expect hands_on_wall(tab).size == 1
}

test "a hand shows above the wall of horns, and in the night of the new star" {
  set_time_limit(40m)
  tab = open_world()
  for name in ["Stegosaurus", "Iguanodon", "Styracosaurus"] {
    hurry_to(tab, the_choice)
    tab.click(name)
  }

  scenes = [(13, "Styracosaurus: A wall of horns"), (18, "A new star")]
  for (scene, name) in scenes {
    go_a_third_into(tab, scene)
    expect title(tab).ends_with(name)
    tab.click(handprint)
  }

  hurry_to(tab, "A child comes down to the water")
  for (scene, _) in scenes {
    slide_to(tab, scene * 160 + 80, drawn: one_frame)
    [print] = hands_on_wall(tab) else panic("there's one")
    palm = level(tab, in_view(tab), print.palm)

    // The herd's horns reach no higher than 24.
    expect if scene == 13 { palm < 80 and print.palm.y < 20 } else { palm > 190 }
  }
}
