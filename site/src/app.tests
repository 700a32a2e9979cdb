import test_tabs { BrowserTab, css, open_tab, wait }
import ./looking {
  brightness, colors_of, count, detail, let_pass, open_world, skip_to, title, wall_color,
  wall_colors,
}

with test_tabs

test "a browser with no GPU is told so" {
  tab = open_tab("/")
  wait(100ms)
  expect tab.is_visible("This page needs WebGPU.")
}

test "the round window shows a banded pebble among plain stones" {
  window = colors_of(open_world(), "#window")
  expect count(window, :ochre) > 0 and count(window, :green) > 0 and count(window, :gray) > 10
}

test "a shadow comes to the river, and lowers its neck to the pebble" {
  set_time_limit(3m)
  tab = open_world()
  expect brightness(wall_color(tab, 96, 68)) > 120
  expect count(wall_colors(tab, 113, 81, 6, 6), :green) > 0
  expect wall_colors(tab, 110, 73, 30, 6).any(color => brightness(color) > 245)
  let_pass(tab, 7s)
  expect brightness(wall_color(tab, 96, 68)) < 80
}

test "specks fly, the animal is painted first, and then its land and sky" {
  set_time_limit(3m)
  tab = open_world()
  let_pass(tab, 20s)
  expect count(wall_colors(tab, 74, 50, 20, 10), :ochre) > 90
  expect count(wall_colors(tab, 130, 76, 20, 20), :plaster) > 95
  expect count(wall_colors(tab, 10, 40, 30, 40), :ochre) > 0
  let_pass(tab, 17s)
  expect count(wall_colors(tab, 130, 76, 20, 10), :ochre) > 90
  expect count(wall_colors(tab, 30, 21, 12, 12), :red) > 10
}

test "seasons pass, three animals come by, and the one that's touched is painted in green" {
  set_time_limit(3m)
  tab = open_world()
  skip_to(tab, "Winter comes to the river")
  sky = wall_color(tab, 50, 6)
  expect sky.b > sky.r and count(wall_colors(tab, 30, 88, 70, 10), :plaster) > 0

  skip_to(tab, "Who will swallow it?")
  expect tab.texts(css("#caption button")) == ["Allosaurus", "Brachiosaurus", "Stegosaurus"]
  for x in [30.0, 74.0, 118.0] { expect brightness(wall_color(tab, x, 55)) < 110 }
  tab.point_at(css("#wall"), 552.0, 228.0)
  tab.pointer_down()
  tab.pointer_up()
  expect title(tab) == "Stegosaurus comes down to the water"
  expect detail(tab)
    == "150 million years ago · 44.0 mm, malachite showing · 3,200 of 16,800 specks spent"

  let_pass(tab, 21s)
  expect count(wall_colors(tab, 74, 50, 20, 10), :green) > 90
}

test "a pause stops the wear, and a shake quickens it" {
  set_time_limit(3m)
  tab = open_world()
  let_pass(tab, 22s)
  tab.click("Pause")
  expect spent_in(tab, 2s) == 0
  tab.press("p")
  calmly = spent_in(tab, 2s)
  tab.click("Shake the stones")
  expect spent_in(tab, 2s) > 2 * calmly > 0
}

fn spent_in(tab: BrowserTab, time: Duration) -> Int {
  before = spent(tab)
  let_pass(tab, time)
  spent(tab) - before
}

fn spent(tab: BrowserTab) -> Int {
  words = detail(tab).replace(",", "").words().list().map(word => word.to_int())
  words[words.size - 5] else panic("the caption has no count of specks")
}
