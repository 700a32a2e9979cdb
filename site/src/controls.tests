// Tests that a press does what the viewer meant by it. None of them needs the picture.
import test_tabs { BoundingBox, BrowserTab, css, wait }
import ./looking { hurry_to, open_world, title }

with test_tabs

const the_choice = "Who will swallow it?"
const the_end = "This is what the pebble paid for"

// Clicks whatever is at a place in a box, which runs from 0 at its left to 1 at its right.
fn click_in(tab: BrowserTab, box: BoundingBox, across: F64) {
  tab.point_at(css("main"), box.x + box.width * across, box.y + box.height / 2)
  tab.pointer_down()
  tab.pointer_up()
}

// The pointer stays where it is, even if the first click takes the button away.
fn click_twice(tab: BrowserTab, button: Str, across: F64) {
  box = tab.bounding_box(button)
  click_in(tab, box, across)
  wait(200ms)
  click_in(tab, box, across)
  wait(2s)
}

fn look_back(tab: BrowserTab) {
  tab.press("left")
  wait(1s)
}

test "a double click on Back to now keeps the finished mural" {
  set_time_limit(8m)
  tab = open_world()
  hurry_to(tab, the_end)
  look_back(tab)
  click_twice(tab, "Back to now", 0.5)
  expect title(tab) == the_end
}

test "on a phone, a second tap on the whole mural's button closes it" {
  set_time_limit(8m)
  tab = open_world()
  tab.set_gpu_drawing(false)
  tab.resize(390, 664)
  click_twice(tab, "See the whole mural", 0.5)
  expect tab.texts(css("#tools [aria-pressed=true]")) == []
}

const screens: List<(Int, Int)> = [(320, 568), (390, 664), (667, 331), (1280, 720)]

test "on any screen, a double click that comes back to now does nothing more" {
  set_time_limit(10m)
  (tab, moment) = (open_world(), each(the_choice, the_end))
  hurry_to(tab, moment)
  tab.click("Pause")
  for (width, height) in screens {
    tab.resize(width, height)
    for across in [0.1, 0.5, 0.9] {
      look_back(tab)
      click_twice(tab, "Back to now", across)
      expect title(tab) == moment
      expect tab.count(css("#tools [aria-pressed=true]")) == 1
    }
  }
}

test "on any screen, the three buttons stay where they are, whatever appears beside them" {
  set_time_limit(10m)
  tab = open_world()
  places = toggles_on_each_screen(tab)
  for moment in [the_choice, the_end] {
    hurry_to(tab, moment)
    expect toggles_on_each_screen(tab) == places
    look_back(tab)
    expect toggles_on_each_screen(tab) == places
    tab.click("Back to now")
  }
}

fn toggles_on_each_screen(tab: BrowserTab) -> List<BoundingBox> {
  tab.set_gpu_drawing(false)
  screens.flat_map(((width, height)) => {
    tab.resize(width, height)
    tab.bounding_boxes(css("#tools [aria-pressed]"))
  })
}

test "a right click on a passing shadow chooses nobody, where a left click does" {
  set_time_limit(8m)
  tab = open_world()
  hurry_to(tab, the_choice)
  tab.right_click(css("#wall"))
  expect title(tab) == the_choice
  tab.click(css("#wall"))
  expect title(tab) == "Brachiosaurus comes down to the water"
}

test "on a phone, a touch on the miniature's second scene goes to that scene" {
  set_time_limit(8m)
  tab = open_world()
  hurry_to(tab, the_choice)
  tab.resize(390, 664)
  click_in(tab, tab.bounding_box(css("#strip")), 1.2 / 21)
  wait(1s)
  expect title(tab) == "Diplodocus: The nesting ground"
}

fn place(tab: BrowserTab) -> F64 {
  tab.value("Place along the mural").to_float() else panic("a slider's value is a number")
}

test "on any screen, the marker goes to within a pixel of a press on the miniature, and follows it" {
  set_time_limit(10m)
  tab = open_world()
  hurry_to(tab, the_end)
  for (width, height) in screens {
    tab.resize(width, height)
    box = tab.bounding_box(css("#strip"))
    for scenes in [0.1, 0.5, 1.2, 1.5, 6.0, 10.5, 18.8, 19.5, 20.7] {
      tab.point_at(css("#strip"), box.width * scenes / 21, 10.0)
      tab.pointer_down()
      expect (place(tab) - scenes * 160).abs() <= 3360 / box.width

      // A drag may stray off the miniature. Once it's let go, the pointer moves nothing.
      tab.point_at(css("#strip"), box.width * 3 / 21, -30.0)
      tab.pointer_up()
      tab.point_at(css("#strip"), box.width / 2, 10.0)
      expect (place(tab) - 480).abs() <= 3360 / box.width
    }
  }
}

test "from the start of the wall, the right arrow goes to the first scene, and not to a join" {
  set_time_limit(8m)
  tab = open_world()
  hurry_to(tab, the_choice)
  for _ in 0..5 { tab.press("left") }
  expect place(tab) == 0
  tab.press("right")
  expect place(tab) == 80
}

test "from anywhere, the arrows visit the middle of each scene in turn, and stop at the ends" {
  set_time_limit(10m)
  tab = open_world()
  hurry_to(tab, the_end)
  stops = [0.0][..] + List.filled_by(21, scene => F64(scene) * 160 + 80) + [3328.0]
  for start in [0, 79, 81, 160, 1680, 3281, 3328] {
    for (key, ahead) in [
      ("left", stops.filter(stop => stop < F64(start)).reversed()),
      ("right", stops.filter(stop => stop > F64(start))),
    ] {
      tab.type("Place along the mural", "{start}")
      for stop in ahead {
        tab.press(key)
        expect place(tab) == stop
      }

      tab.press(key)
      expect place(tab) == (if key == "left" { 0.0 } else { 3328.0 })
    }
  }
}
