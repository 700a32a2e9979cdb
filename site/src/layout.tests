// Tests that everything fits on the screen. None of them needs the picture.
import random
import test_tabs { BoundingBox, BrowserTab, css, wait }
import ./viewer {
  Device, detail, hurry_to, look_back, open_on, press_at, the_choice, the_end, title,
}

with test_tabs

// The wall and the round window come first.
const parts =
  "#wall, #window, #miniature, h2, #caption p, #countdown, #choices button, #tools button"

fn is_within(inner: BoundingBox, outer: BoundingBox) -> Bool {
  outer.x <= inner.x
    and inner.x + inner.width <= outer.x + outer.width
    and outer.y <= inner.y
    and inner.y + inner.height <= outer.y + outer.height
}

fn expect_all_in_sight(tab: BrowserTab, width: Int, height: Int) {
  tab.resize(width, height)
  screen = BoundingBox { x: 0, y: 0, width: F64(width), height: F64(height) }
  boxes = tab.bounding_boxes(css(parts))
  var faults = List<Text>()
  for k, box in boxes {
    if not is_within(box, screen) { faults.push("part {k} runs off {width} by {height}") }
    for other in 0..k {
      if box.overlaps(boxes[other]) and (other, k) != (0, 1) {
        faults.push("part {k} covers part {other} at {width} by {height}")
      }
    }
  }

  expect boxes.size >= 9 and faults == []
  expect not tab.overflows_horizontally(css("h2, #caption p, #choices, button"))
}

test "on a phone on its side, a touch on the last letter of Gallimimus chooses it" {
  set_time_limit(8m)
  tab = open_on(:touch_screen, 568, 320)
  for name in ["Allosaurus", "Spinosaurus"] {
    hurry_to(tab, the_choice)
    tab.click(name)
  }

  hurry_to(tab, the_choice)
  word = tab.bounding_box(css("#choices strong", text: "Gallimimus"))
  expect_all_in_sight(tab, 568, 320)
  press_at(tab, :touch_screen, word.x + word.width - 2, word.y + word.height / 2)
  expect title(tab) == "Gallimimus comes down to the water"
  expect tab.attribute("Pause", "aria-pressed") == "false"
}

test "on a small screen, both ends and the middle of each name's button are its own" {
  set_time_limit(10m)
  (device, width, height) = each((Device.mouse, 500, 490), (Device.touch_screen, 480, 320))
  tab = open_on(device, width, height)
  for choice in 0..4 {
    hurry_to(tab, the_choice)
    names = tab.texts(css("#choices strong"))
    for name in names {
      // `point_at` fails if something else is at the place.
      box = tab.bounding_box(name)
      for x in [2.0, box.width / 2, box.width - 2] { tab.point_at(name, x, box.height / 2) }
    }

    box = tab.bounding_box(names[2])
    press_at(tab, device, box.x + [2.0, box.width / 2, box.width - 2][choice % 3], box.y + 20)
    expect title(tab) == "{names[2]} comes down to the water"
  }
}

test "on a phone on its side, the whole caption shows, looking back and at the end" {
  set_time_limit(10m)
  tab = open_on(:touch_screen, 568, 320)
  screens = [(568, 320), (640, 280), (667, 331)]
  hurry_to(tab, the_choice)
  viewer.slide_to(tab, 400, drawn: 0s)
  tab.set_gpu_drawing(false)
  expect title(tab) == "Diplodocus: A crossing in flood"
  expect detail(tab).ends_with("2,000 of 16,800 specks spent")
  expect tab.is_visible(css("#countdown")) and tab.is_visible("Back to now")
  for (width, height) in screens { expect_all_in_sight(tab, width, height) }

  tab.tap("Back to now")
  hurry_to(tab, the_end)
  expect tab.is_visible("Find another pebble")
  for (width, height) in screens { expect_all_in_sight(tab, width, height) }
}

test "on a narrow upright phone, the wall and every button are on the screen at the end" {
  set_time_limit(10m)
  tab = open_on(:touch_screen, 320, 568)
  hurry_to(tab, the_end)
  for (width, height) in [(320, 568), (344, 700), (320, 454)] {
    expect_all_in_sight(tab, width, height)
  }

  tab.tap("Find another pebble")
  wait(1s)
  expect title(tab) == "A jagged pebble lies by a river"
}

// ## Every screen

// The page fits any screen that's at least as large as one of these.
const smallest: List<(Int, Int)> = [(320, 454), (480, 320), (640, 280)]

// Each is larger than one of the smallest, mostly by a little, and some are just as wide or as
// high.
fn some_screens(seed: Int) -> List<(Int, Int)> {
  var rng = random.new(seed)
  List.filled_by(18, k => {
    (width, height) = smallest[k % 3]
    more = [1, 100, 250, 500, 1500]
    (width + rng.below(more[1 + rng.below(4)]), height + rng.below(more[rng.below(5)]))
  })
}

// The layout changes where a screen is square, so that's where each kind has the least room.
const squarest: List<(Int, Int)> = [(454, 454), (455, 454)]

// On these, the round window rises far over the wall.
const with_high_window: List<(Int, Int)> = [(800, 790), (1550, 1000), (2560, 1080)]

const always_tried = smallest + squarest + with_high_window + viewer.common_screens + [(568, 320)]

fn expect_room_for_each_part(tab: BrowserTab, device: Device) {
  least = if device == :mouse { 32.0 } else { 44.0 }
  boxes = tab.bounding_boxes(css("#wall, #window, #miniature, #tools .icon"))
  [wall, round_window, miniature, ..] = boxes else panic("a part is missing")
  expect boxes.size == 7 and boxes[3..].all(box => min(box.width, box.height) >= least)
  expect wall.height >= 150 and round_window.height >= 80 and miniature.height >= 32

  // art/hand.tests finds that no hand goes below 67 of the wall's 100 units.
  expect round_window.y > wall.y + wall.height * 0.68
}

fn expect_room_for_the_choice(tab: BrowserTab) {
  boxes = tab.bounding_boxes(css("h2, #countdown, #choices button"))
  expect boxes.size == 5 and tab.bounding_box(css("progress")).width > 50

  // Each button has a name and a title.
  words = tab.bounding_boxes(css("#choices strong, #choices small"))
  for k, word in words { expect is_within(word, boxes[2 + k / 2]) }
}

fn expect_fit_on_any_screen(tab: BrowserTab, device: Device, seed: Int, button: Str) {
  is_choosing = title(tab) == the_choice
  for (width, height) in always_tried + some_screens(seed) {
    expect_all_in_sight(tab, width, height)
    expect tab.is_visible(button)
    expect_room_for_each_part(tab, device)
    if is_choosing { expect_room_for_the_choice(tab) }
  }
}

fn come_back_to_now(tab: BrowserTab) {
  tab.click("Back to now")
  wait(1500ms)
}

// `look` is given a new number at each moment, and a button that's there then. The longest words
// come with the Parasaurolophus.
fn at_each_kind_of_moment(tab: BrowserTab, look: fn(Int, Str)) {
  look(0, "Pause")
  for life, name in ["Brachiosaurus", "Amargasaurus", "Parasaurolophus", "Tyrannosaurus"] {
    hurry_to(tab, the_choice)
    look(1 + life, tab.texts(css("#choices strong"))[2])

    // While the viewer looks back, the time left is beside "Back to now".
    if life == 0 {
      look_back(tab)
      look(9, "Back to now")
      come_back_to_now(tab)
    } else if life == 3 {
      for scene in 12..16 {
        tab.type("Place along the mural", "{scene * 160 + 80}")
        wait(1s)
        expect title(tab).starts_with("Parasaurolophus: ")
        look(scene, "Back to now")
      }

      tab.press("w")
      look(5, "Back to now")
      come_back_to_now(tab)
    }

    tab.click(name)
    if life == 2 { look(6, "Pause") }
  }

  hurry_to(tab, "Down it goes, to join the stomach stones")
  look(7, "Pause")
  hurry_to(tab, the_end)
  look(8, "Find another pebble")
  look_back(tab)
  look(10, "Back to now")
}

test "on any screen within the limits, at any moment, each part is whole and covers no other" {
  set_time_limit(20m)
  device = each(Device.touch_screen, Device.mouse)
  tab = open_on(device, 390, 664)
  at_each_kind_of_moment(tab, (seed, button) => expect_fit_on_any_screen(tab, device, seed, button))
}
