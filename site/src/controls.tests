// Tests that a press does what the viewer meant by it. None of them needs the picture.
import test_tabs { BoundingBox, BrowserTab, css, wait }
import ./looking { hurry_to, open_world, title }

with test_tabs

const the_choice = "Who will swallow it?"
const the_end = "This is what the pebble paid for"

// Clicks whatever is at a place in a box, which runs from 0 at its left to 1 at its right.
fn click_in(tab: BrowserTab, box: BoundingBox, across: F64) {
  tab.point_at(css("main"), box.x + box.width * across, box.y + box.height / 2)
  tab.pointer_down()
  tab.pointer_up()
}

// The pointer stays where it is, even if the first click takes the button away.
fn click_twice(tab: BrowserTab, button: Str, across: F64) {
  box = tab.bounding_box(button)
  click_in(tab, box, across)
  wait(200ms)
  click_in(tab, box, across)
  wait(2s)
}

fn look_back(tab: BrowserTab) {
  tab.press("left")
  wait(1s)
}

test "a double click on Back to now keeps the finished mural" {
  set_time_limit(8m)
  tab = open_world()
  hurry_to(tab, the_end)
  look_back(tab)
  click_twice(tab, "Back to now", 0.5)
  expect title(tab) == the_end
}

test "on a phone, a second tap on the whole mural's button closes it" {
  set_time_limit(8m)
  tab = open_world()
  tab.set_gpu_drawing(false)
  tab.resize(390, 664)
  click_twice(tab, "See the whole mural", 0.5)
  expect tab.texts(css("#tools [aria-pressed=true]")) == []
}
