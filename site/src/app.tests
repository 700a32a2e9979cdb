import test_tabs { css, open_tab, wait }
import ./looking { colors_of, count, open_world }

with test_tabs

test "a browser with no GPU is told so" {
  tab = open_tab("/")
  wait(100ms)
  expect tab.is_visible("This page needs WebGPU.")
}

test "the round window shows a banded pebble among plain stones" {
  window = colors_of(open_world(), "#window")
  expect count(window, :ochre) > 0 and count(window, :green) > 0 and count(window, :gray) > 10
}
