import shading { vec2 }
import test_tabs { BrowserTab, TestColor, becomes_true, css, open_tab, wait }
import ./looking { brightness, colors_of, count, wall_color, wall_colors }
import ./viewer {
  detail, hurry_to, let_go, let_pass, move_to, open_world, press_at, put_down, skip_to,
  skip_to_choice, slide_to, spent, spent_in, the_choice, the_end, title,
}

with test_tabs

test "a browser with no GPU is told so" {
  tab = open_tab("/")
  wait(100ms)
  expect tab.is_visible("This page needs WebGPU.")
}

test "the round window shows a banded pebble among plain stones" {
  set_time_limit(8m)
  window = colors_of(open_world(), "#window")
  expect count(window, :ochre) > 0 and count(window, :green) > 0 and count(window, :gray) > 10
}

test "a shadow comes to the river, and lowers its neck to the pebble" {
  set_time_limit(8m)
  tab = open_world()
  expect brightness(wall_color(tab, 96, 68)) > 120
  expect count(wall_colors(tab, 113, 81, 6, 6), :green) > 0
  expect wall_colors(tab, 110, 73, 30, 6).any(color => brightness(color) > 245)
  let_pass(tab, 7s)
  expect brightness(wall_color(tab, 96, 68)) < 80
}

test "specks fly, the animal is painted first, and then its land and sky" {
  set_time_limit(8m)
  tab = open_world()
  let_pass(tab, 20s)
  expect count(wall_colors(tab, 74, 50, 20, 10), :ochre) > 90
  expect count(wall_colors(tab, 130, 76, 20, 20), :plaster) > 95

  // Nothing has been painted just above the window yet, so any color there is a speck.
  expect count(wall_colors(tab, 14, 60, 10, 12), :ochre) > 0
  let_pass(tab, 17s)
  expect count(wall_colors(tab, 130, 76, 20, 10), :ochre) > 90
  expect count(wall_colors(tab, 30, 21, 12, 12), :red) > 10
}

test "seasons pass, three animals come by, and the one that's touched is painted in green" {
  set_time_limit(8m)
  tab = open_world()
  skip_to(tab, "Winter comes to the river")
  sky = wall_color(tab, 50, 6)
  expect sky.b > sky.r and count(wall_colors(tab, 30, 88, 70, 10), :plaster) > 0

  skip_to(tab, the_choice)
  expect tab.texts(css("#caption button strong")) == ["Allosaurus", "Brachiosaurus", "Stegosaurus"]
  for x in [30.0, 74.0, 118.0] { expect brightness(wall_color(tab, x, 55)) < 110 }
  press_at(tab, :mouse, 552.0, 228.0)
  expect title(tab) == "Stegosaurus comes down to the water"
  expect detail(tab)
    == "150 million years ago · 44.0 mm, malachite showing · 3,200 of 16,800 specks spent"

  let_pass(tab, 21s)
  expect count(wall_colors(tab, 74, 50, 20, 10), :green) > 90
}

test "shadows and clouds show the plates, sail, crest and frills that tell their species" {
  set_time_limit(40m)
  tab = open_world()
  for name in ["Stegosaurus", "Spinosaurus"] {
    skip_to(tab, the_choice)
    tab.click(name)
  }

  skip_to_choice(tab)
  (frill, crest) = (wall_color(tab, 38.7, 55.3), wall_color(tab, 81.7, 44.5))
  expect brightness(frill) < 110 and brightness(crest) < 110
  tab.click("Parasaurolophus")

  // The Triceratops's frill as it passes, stoops and stands, and then in paint at the same place.
  skip_to_choice(tab)
  expect brightness(wall_color(tab, 81.8, 53.9)) < 110
  tab.click("Triceratops")
  let_pass(tab, 7.5s)
  expect brightness(wall_color(tab, 110.5, 62.7)) < 110
  let_pass(tab, 8.5s)
  expect wall_colors(tab, 104, 46, 4, 4).all(color => brightness(color) < 110)
  let_pass(tab, 6s)
  expect count(wall_colors(tab, 104, 46, 4, 4), :violet) == 100

  skip_to(tab, the_end)
  expect spent(tab) == 16_800
  slide_to(tab, 3280)
  for (x, y) in [(58.2, 11.4), (79.0, 33.8), (94.0, 4.8), (123.7, 23.6)] {
    // The animals are pale green, where the sky is blue and the plaster is cream.
    cloud = wall_color(tab, x, y)
    expect cloud.g > cloud.r > cloud.b + 10
  }
}

test "a fish and two locked heads can be made out, and are the same at the end as when they dried" {
  set_time_limit(40m)
  tab = open_world()
  for name in ["Allosaurus", "Spinosaurus"] {
    hurry_to(tab, the_choice)
    tab.click(name)
  }

  hurry_to(tab, "Spinosaurus: Fishing")
  expect becomes_true(1m, () => spent(tab) == 8000)
  let_pass(tab, 3s)
  dried = wall_colors(tab, 30, 0, 130, 100) + wall_colors(tab, 116, 30, 12, 24)
  expect is_gold(wall_color(tab, 120.5, 45.5)) and is_gold(wall_color(tab, 104, 80))
  expect brightness(wall_color(tab, 116, 37)) < 80  // That's the snout that holds the first.

  for name in ["Gallimimus", "Triceratops"] {
    hurry_to(tab, the_choice)
    tab.click(name)
  }

  // Just after the fortieth speck has landed, the host has its lowered face and its frill.
  hurry_to(tab, "Triceratops: Locked horns")
  expect becomes_true(1m, () => spent(tab) >= 13_640)
  let_pass(tab, 1.5s)
  expect [wall_color(tab, 78, 75), wall_color(tab, 75.5, 59)].all(
    color => looking.hue(color) == :violet
  )

  skip_to(tab, the_end)
  slide_to(tab, 17 * 160 + 80)
  [host, between, rival] =
    [78.0, 86.0, 94.0].map(x => brightness(wall_color(tab, x, 76))) else panic("three")
  expect host + 30 < rival and rival + 30 < between

  slide_to(tab, 9 * 160 + 80)
  expect title(tab) == "Spinosaurus: Fishing"
  expect wall_colors(tab, 30, 0, 130, 100) + wall_colors(tab, 116, 30, 12, 24) == dried
}

fn is_gold(color: TestColor) -> Bool { color.r > 220 and color.g > 170 and color.b < 110 }

test "a pause stops the wear, and a shake quickens it" {
  set_time_limit(8m)
  tab = open_world()
  let_pass(tab, 22s)
  tab.click("Pause")
  expect spent_in(tab, 2s) == 0
  tab.press("p")
  calmly = spent_in(tab, 2s)
  tab.click("Shake the stones")
  expect spent_in(tab, 2s) > 2 * calmly > 0
}

test "sliding back shows a finished scene exactly as it was, and the stone as it was then" {
  set_time_limit(40m)
  tab = open_world()
  skip_to(tab, "Diplodocus: The nesting ground")
  slide_to(tab, 80)
  finished = wall_colors(tab, 30, 0, 136, 100)
  expect count(finished, :ochre) > 30

  // The tree at the end of the scene stands in the place for the next one.
  bark = wall_color(tab, 162, 98)
  expect brightness(bark) < 80
  tab.click("Back to now")

  skip_to(tab, the_choice)
  tab.click("Allosaurus")
  skip_to(tab, "Allosaurus: A cough by the river")
  let_pass(tab, 5s, drawn: 0s)  // The present has now left the scene before.
  slide_to(tab, 80)
  expect wall_colors(tab, 30, 0, 136, 100) == finished and wall_color(tab, 162, 98) == bark
  expect title(tab) == "Diplodocus: The fern plain" and spent(tab) == 400
  young = middle_of_window(tab)

  slide_to(tab, 1040)
  expect title(tab) == "Allosaurus: Out with the young" and spent(tab) == 5200
  older = middle_of_window(tab)
  expect count(young, :ochre) > 25 and count(older, :ochre) < 10 and count(older, :green) > 10

  // The miniature has the ochre plain, the pale green forest, and nothing yet of the third life.
  expect count(miniature(tab, 0), :ochre) > 30
  expect miniature(tab, 4).count(color => color.g > color.r) > 80
  expect miniature(tab, 9).all(color => brightness(color) < 60)
}

fn miniature(tab: BrowserTab, scene: F64) -> List<TestColor> {
  box = tab.bounding_box(css("#miniature"))
  looking.colors_in(tab, box.x + box.width * scene / 21, box.y, box.width / 21, box.height)
}

test "the empty miniature shows all 20 lines, on a phone and on a laptop" {
  set_time_limit(8m)
  tab = open_world()
  for (width, height) in [(390, 844), (1280, 720)] {
    tab.resize(width, height)
    wait(1s)
    expect lines_in_miniature(tab).size == 20
  }
}

test "the miniature has 21 even cells on screens of many widths and densities" {
  set_time_limit(40m)
  tab = open_world()
  for k in 0..16 {
    tab.resize(320 + k * k * 3, 480, pixel_ratio: [1.0, 1.25, 2.0][k % 3])
    wait(1s)
    lines = lines_in_miniature(tab)
    expect lines.size == 20
    for index, line in lines { expect (line - F64(index + 1)).abs() < 0.1 }
  }
}

// Where each dark line starts, measured in cells. The dark edges of the marker aren't lines.
fn lines_in_miniature(tab: BrowserTab) -> List<F64> {
  box = tab.bounding_box(css("#miniature"))

  // A dense screen has two pixels to each of the page's.
  places = List.filled_by((box.width * 2).to_int_clamped() - 4, k => F64(k) / 2 + 1.25)
  row = places.map(x => brightness(tab.color_at(css("canvas"), box.x + x, box.y + box.height / 2)))
  marker = row.find_where(level => level > 200) else panic("there's no marker")
  List
    .filled_by(row.size - 1, k => k + 1)
    .filter(k => row[k] < 35 <= row[k - 1] and (places[k] - places[marker]).abs() > 5)
    .map(k => places[k] / box.width * 21)
}

test "dragging the wall, the wheel and the arrow keys look back, and the story waits meanwhile" {
  set_time_limit(40m)
  tab = open_world()
  skip_to(tab, the_choice)
  tab.press("left")
  let_pass(tab, 30s)
  expect title(tab) == "Diplodocus: Under the silt"
  tab.scroll_by(css("#wall"), 0.0, -640.0)
  let_pass(tab, 1s)
  expect title(tab) == "Diplodocus: A crossing in flood"

  put_down(tab, :mouse, 60.0, 100.0)
  move_to(tab, :mouse, 700.0, 100.0)
  let_pass(tab, 1s)
  let_go(tab, :mouse)
  expect title(tab) == "Diplodocus: The nesting ground"
  tab.press("escape")
  expect title(tab) == the_choice
}

fn middle_of_window(tab: BrowserTab) -> List<TestColor> {
  box = tab.bounding_box(css("#window"))
  (margin, size) = (box.width * 0.275, box.width * 0.45)
  looking.colors_in(tab, box.x + margin, box.y + margin, size, size)
}

test "a child pockets the tiny stone, and the whole mural has a color for each life" {
  set_time_limit(40m)
  tab = open_world()
  skip_to(tab, "She puts it in her pocket")
  skip_to(tab, the_end)
  expect detail(tab) == "Today · 10.0 mm, worn to its core · 16,800 of 16,800 specks spent"
  expect 0 < count(middle_of_window(tab), :red) < 10
  slide_to(tab, 3280)
  raincoat = wall_color(tab, 120, 64)
  expect raincoat.r > 220 and raincoat.g > 170 and raincoat.b < 100

  tab.click("See the whole mural")
  let_pass(tab, 1s)
  for row, color in [looking.Hue.ochre, :green, :red, :blue, :violet] {
    expect count(looking.colors_in(tab, 220, 54 + F64(row) * 77, 440, 24), color) > 30
  }

  press_at(tab, :mouse, 500.0, 40.0)
  let_pass(tab, 2s)
  expect title(tab) == "Diplodocus: A crossing in flood"

  tab.click("Back to now")
  let_pass(tab, 1.5s, drawn: 0s)
  tab.click("Find another pebble")
  let_pass(tab, 2s)
  expect title(tab) == "A jagged pebble lies by a river" and spent(tab) == 0
  expect count(wall_colors(tab, 40, 88, 60, 10), :ochre) == 0
}

test "the stone is the same size beside the whole mural as it is by the river" {
  set_time_limit(40m)
  tab = open_world()
  skip_to(tab, the_choice)
  tab.press("p")
  by_the_river = span_in_window(tab, is_malachite)
  tab.press("w")
  let_pass(tab, 1s)
  expect by_the_river > 60 and (span_in_window(tab, is_malachite) - by_the_river).abs() < 3
}

test "the core keeps its size at the end, and the young stone just fills its dotted outline" {
  set_time_limit(40m)
  tab = open_world()
  young = span_in_window(tab, is_ochre)
  skip_to(tab, "A child comes down to the water")
  skip_to(tab, "She puts it in her pocket")
  core = span_in_window(tab, is_core)
  expect young > 80 and core > 12

  skip_to(tab, the_end)
  expect (span_in_window(tab, is_core) - core).abs() < 3
  dotted = span_in_window(tab, color => brightness(color) > 90)
  slide_to(tab, 0)
  expect (span_in_window(tab, is_ochre) - young).abs() < 3 and (dotted - young).abs() < 3
}

// The greatest distance between two places of a color in the round window. That's the stone's
// length however it's turned, if the color is its rind's. It's good to two or three pixels.
fn span_in_window(tab: BrowserTab, is_wanted: fn(TestColor) -> Bool) -> F32 {
  box = tab.bounding_box(css("#window"))
  (radius, across) = (F32(box.width / 2), (box.width / 2).to_int_clamped())
  middle = vec2(F32(box.x), F32(box.y)) + radius
  found = List
    .filled_by(across * across, k => vec2(F32(k % across), F32(k / across)) * 2 - radius)
    .filter(offset => offset.length() < radius * 0.93)
    .map(offset => middle + offset)
    .filter(at => is_wanted(tab.color_at(css("canvas"), F64(at.x), F64(at.y))))
  found.filter_map(from => found.map(to => (to - from).length()).max()).max()
    else panic("that color isn't in the window")
}

fn is_ochre(color: TestColor) -> Bool { looking.hue(color) == :ochre }

fn is_malachite(color: TestColor) -> Bool { color.g > max(color.r, color.b) + 20 }

// The core's pale rings count too, or its size would seem to change as it turns.
fn is_core(color: TestColor) -> Bool { color.r > color.g + 18 }

test "the stone on the wall is smaller at each return to the river, and looking back leaves it so" {
  set_time_limit(40m)
  tab = open_world()

  // Where it's measured, it's 58, 47, 36, 27, 19 and 12 mm wide, and a millimeter is 0.6 pixels.
  expect (width_on_wall(tab, 116, 84, is_dark) - 35).abs() <= 1
  for (scene, width) in [(4, 28), (8, 22), (12, 16), (16, 11), (20, 7)] {
    skip_to(tab, "Spring comes to the river")
    let_pass(tab, 4s)  // The rain has stopped, and no shadow has yet come near.
    by_the_river = width_on_wall(tab, 116, 84, is_dark)
    expect (by_the_river - width).abs() <= 1

    // From here the window shows a younger stone, while the river is still in sight.
    tab.resize(1200, 528)
    slide_to(tab, scene * 160 - 10)
    expect spent(tab) == scene * 800 - 50 and width_on_wall(tab, 256, 84, is_dark) == by_the_river
    tab.resize(800, 528)
    tab.click("Back to now")
  }

  // In the child's hand it's six pixels wide, though its edges are hard to tell from the plaster.
  skip_to(tab, "She puts it in her pocket")
  let_pass(tab, 4s)
  expect 4 <= width_on_wall(tab, 156.4, 46.1, is_core) <= 6
}

// By the river, the stone is darker than the lit wall on either side.
fn is_dark(color: TestColor) -> Bool { min(color.r, min(color.g, color.b)) < 120 }

// How many pixels wide the stone at this place is.
fn width_on_wall(tab: BrowserTab, x: F64, y: F64, is_stone: fn(TestColor) -> Bool) -> Int {
  row = List.filled_by(44, k => is_stone(wall_color(tab, x + F64(k - 22) / 4, y)))
  (some(left), some(right)) =
    (row.find(true), row.find_last_where(found => found)) else panic("the stone isn't there")

  // The pixel at each edge is only partly covered, and too pale to count. That's half of one each.
  right - left + 2
}

test "the mural is still there after the GPU has been lost" {
  set_time_limit(8m)
  tab = open_world()
  let_pass(tab, 30s)
  tab.click("Pause")
  let_pass(tab, 1s)
  before = wall_colors(tab, 30, 0, 130, 100)
  tab.lose_gpu(missing_for: 1s)
  wait(4s)
  expect wall_colors(tab, 30, 0, 130, 100) == before and count(before, :ochre) > 20
}
