import test_tabs { css, open_tab, wait }
import ./looking { colors_of, count, let_pass, open_world }

with test_tabs

test "a browser with no GPU is told so" {
  tab = open_tab("/")
  wait(100ms)
  expect tab.is_visible("This page needs WebGPU.")
}

test "the round window shows a banded pebble among plain stones" {
  window = colors_of(open_world(), "#window")
  expect count(window, :ochre) > 0 and count(window, :green) > 0 and count(window, :gray) > 10
}

test "the wall starts bare, and is painted in ochre" {
  tab = open_world()
  expect count(colors_of(tab, "#wall"), :ochre) < 3
  let_pass(tab, 36s)
  expect count(colors_of(tab, "#wall"), :ochre) > 20
}
