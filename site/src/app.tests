import test_tabs { css, open_tab, wait }
import ./looking { brightness, colors_of, count, let_pass, open_world, wall_color, wall_colors }

with test_tabs

test "a browser with no GPU is told so" {
  tab = open_tab("/")
  wait(100ms)
  expect tab.is_visible("This page needs WebGPU.")
}

test "the round window shows a banded pebble among plain stones" {
  window = colors_of(open_world(), "#window")
  expect count(window, :ochre) > 0 and count(window, :green) > 0 and count(window, :gray) > 10
}

test "a shadow comes to the river, and lowers its neck to the pebble" {
  set_time_limit(3m)
  tab = open_world()
  expect brightness(wall_color(tab, 96, 68)) > 120
  expect count(wall_colors(tab, 113, 81, 6, 6), :green) > 0
  expect wall_colors(tab, 110, 73, 30, 6).any(color => brightness(color) > 245)
  let_pass(tab, 7s)
  expect brightness(wall_color(tab, 96, 68)) < 80
}

test "specks fly, the animal is painted first, and then its land and sky" {
  set_time_limit(3m)
  tab = open_world()
  let_pass(tab, 20s)
  expect count(wall_colors(tab, 74, 50, 20, 10), :ochre) > 90
  expect count(wall_colors(tab, 130, 76, 20, 20), :plaster) > 95
  expect count(wall_colors(tab, 10, 40, 30, 40), :ochre) > 0
  let_pass(tab, 17s)
  expect count(wall_colors(tab, 130, 76, 20, 10), :ochre) > 90
  expect count(wall_colors(tab, 30, 21, 12, 12), :red) > 10
}
