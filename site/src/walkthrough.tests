// Tests of what a viewer reads as the story goes by, and of how the controls change that. None of
// them needs the picture.
import test_tabs { BrowserTab, becomes_true, css, wait }
import ./viewer { detail, hurry_to, spent, spent_in, the_choice, the_end, title }

with test_tabs

// The story is one second old.
fn open_page() -> BrowserTab { viewer.open_on(:mouse, 800, 528) }

fn is_on(tab: BrowserTab, button: Str) -> Bool { tab.attribute(button, "aria-pressed") == "true" }

fn shows_name(tab: BrowserTab) -> Bool {
  tab.texts(css("h1:not(.gone)")) == ["What the Pebble Paid For"]
}

// Waits for the caption's title to change, and gives the new one.
fn next_title(tab: BrowserTab) -> Text {
  before = title(tab)
  expect becomes_true(1m, () => title(tab) != before)
  title(tab)
}

test "the Diplodocus takes the pebble, and the page's name fades, before any speck is spent" {
  set_time_limit(8m)
  tab = open_page()
  expect title(tab) == "A jagged pebble lies by a river"
  wait(5s)
  expect title(tab) == "Diplodocus comes down to the water" and shows_name(tab)
  wait(3s)
  expect title(tab) == "Down it goes, to join the stomach stones" and not shows_name(tab)
  wait(3s)
  expect title(tab) == "Diplodocus: The fern plain" and spent(tab) == 0
}

test "the story waits while the whole mural is open, and goes on after Escape" {
  set_time_limit(8m)
  tab = open_page()
  wait(21s)
  tab.press("w")
  expect title(tab) == "Touch a scene to visit it" and spent_in(tab, 1m) == 0
  tab.press("escape")
  expect title(tab) == "Diplodocus: The fern plain" and spent_in(tab, 1s) > 0
}

test "a shake more than doubles the specks, and has worn off three seconds later" {
  set_time_limit(8m)
  tab = open_page()
  wait(21s)
  before = spent_in(tab, 2s)
  tab.press("s")
  shaken = spent_in(tab, 2s)
  wait(1s)
  expect shaken > 2 * before > 0 and 0 < 2 * spent_in(tab, 2s) < shaken
}

test "a look at the scene that's still to come finds bare plaster, and the stone as it is now" {
  set_time_limit(8m)
  tab = open_page()
  hurry_to(tab, the_choice)
  viewer.slide_to(tab, 700, drawn: 0s)
  expect title(tab) == "Bare plaster, still to be paid for"
  expect detail(tab)
    == "150 million years ago · 44.0 mm, malachite showing · 3,200 of 16,800 specks spent"
}

test "choosing the Brachiosaurus ends a pause, and its life ends under the silt" {
  set_time_limit(8m)
  tab = open_page()
  hurry_to(tab, the_choice)
  tab.click("Pause")
  expect is_on(tab, "Pause")
  tab.click("Brachiosaurus")
  expect not is_on(tab, "Pause")
  wait(9s)
  expect title(tab) == "Down it goes, to join the stomach stones"
  hurry_to(tab, "Brachiosaurus: Under the silt")
  expect next_title(tab) == "The river washes it out of the bones"
}

test "Hurry runs the choice out in four seconds, and stays on" {
  set_time_limit(8m)
  tab = open_page()
  viewer.hurry_to_start_of_choice(tab)
  expect tab.texts(css("#countdown")) == ["16 s"]
  tab.press("h")
  wait(2s)
  expect tab.texts(css("#countdown")) == ["8 s"]
  wait(2.5s)
  expect title(tab).ends_with(" comes down to the water") and is_on(tab, "Hurry")
}

test "a held P, H or W toggles at each repeat" {
  set_time_limit(8m)
  tab = open_page()
  for (key, button) in [("p", "Pause"), ("h", "Hurry"), ("w", "See the whole mural")] {
    tab.key_down(key)
    for is_expected_on in [true, false, true] {
      expect is_on(tab, button) == is_expected_on
      tab.key_repeat(key)
    }

    tab.key_up(key)
  }
}

test "a child finds the stone today, and another pebble starts with Pause and Hurry off" {
  set_time_limit(10m)
  tab = open_page()
  today = "Today · 11.6 mm, hematite showing · 16,000 of 16,800 specks spent"
  hurry_to(tab, "A child comes down to the water")
  expect detail(tab) == today
  expect next_title(tab) == "She picks it up" and detail(tab) == today
  expect next_title(tab) == "A child finds something shiny" and detail(tab) == today

  hurry_to(tab, the_end)
  for button in ["Pause", "Hurry"] { tab.click(button) }
  expect is_on(tab, "Pause") and is_on(tab, "Hurry") and not shows_name(tab)
  tab.click("Find another pebble")
  expect not is_on(tab, "Pause") and not is_on(tab, "Hurry") and shows_name(tab)
  expect title(tab) == "A jagged pebble lies by a river"
}
