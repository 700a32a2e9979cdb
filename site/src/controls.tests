// Tests that a press does what the viewer meant by it. None of them needs the picture.
import test_tabs { BoundingBox, BrowserTab, becomes_true, css, wait }
import ./viewer {
  common_screens, handprint, hurry_to, look_back, open_world, place, press_at, the_choice, the_end,
  title,
}

with test_tabs

// The pointer stays where it is, even if the first click takes the button away. `across` runs from
// 0 at the button's left to 1 at its right.
fn click_twice(tab: BrowserTab, button: Str, across: F64) {
  box = tab.bounding_box(button)
  for pause in [200ms, 2s] {
    press_at(tab, :mouse, box.x + box.width * across, box.y + box.height / 2)
    wait(pause)
  }
}

test "a double click on Back to now keeps the finished mural" {
  set_time_limit(8m)
  tab = open_world()
  hurry_to(tab, the_end)
  look_back(tab)
  click_twice(tab, "Back to now", 0.5)
  expect title(tab) == the_end
}

test "on a phone, a second tap on the whole mural's button closes it" {
  set_time_limit(8m)
  tab = open_world()
  tab.set_gpu_drawing(false)
  tab.resize(390, 664)
  click_twice(tab, "See the whole mural", 0.5)
  expect tab.texts(css("#tools [aria-pressed=true]")) == []
}

test "on any screen, a double click that comes back to now does nothing more" {
  set_time_limit(10m)
  (tab, moment) = (open_world(), each(the_choice, the_end))
  hurry_to(tab, moment)
  tab.click("Pause")
  for (width, height) in common_screens {
    tab.resize(width, height)
    for across in [0.1, 0.5, 0.9] {
      look_back(tab)
      click_twice(tab, "Back to now", across)
      expect title(tab) == moment
      expect tab.count(css("#tools [aria-pressed=true]")) == 1
    }
  }
}

test "on any screen, the four buttons stay where they are, whatever appears beside them" {
  set_time_limit(10m)
  tab = open_world()
  places = toggles_on_each_screen(tab)
  for moment in [the_choice, the_end] {
    hurry_to(tab, moment)
    expect toggles_on_each_screen(tab) == places
    look_back(tab)
    expect toggles_on_each_screen(tab) == places
    tab.click("Back to now")
  }
}

fn toggles_on_each_screen(tab: BrowserTab) -> List<BoundingBox> {
  tab.set_gpu_drawing(false)
  common_screens.flat_map(((width, height)) => {
    tab.resize(width, height)
    tab.bounding_boxes(css("#tools .icon"))
  })
}

fn seconds_left(tab: BrowserTab) -> F64 {
  expect tab.is_visible(css("progress")) and tab.attribute(css("progress"), "max") == "16"
  tab.value(css("progress")).to_float() else panic("a bar's value is a number")
}

test "the time to choose runs out with the story, and whoever takes the pebble gets its own scene" {
  set_time_limit(8m)
  tab = open_world()
  expect tab.count(css("progress")) == 0
  viewer.hurry_to_start_of_choice(tab)
  expect seconds_left(tab) >= 15.5
  wait(8s)
  half = seconds_left(tab)
  expect 7.5 <= half <= 8 and tab.texts(css("#countdown")) == ["8 s"]

  tab.click("Pause")
  wait(1m)
  expect seconds_left(tab) == half
  look_back(tab)
  tab.click("Pause")
  wait(1m)
  expect seconds_left(tab) == half
  tab.click("Back to now")
  expect seconds_left(tab) == half

  wait(7s)
  expect title(tab) == the_choice and seconds_left(tab) <= 1
  wait(2s)
  expect title(tab) == "Stegosaurus comes down to the water" and tab.count(css("progress")) == 0
  hurry_to(tab, "Stegosaurus: A tail full of spikes")
}

const offers: List<List<Text>> = [
  [
    "Allosaurus",
    "The hunt",
    "Brachiosaurus",
    "The highest leaves",
    "Stegosaurus",
    "A tail full of spikes",
  ],
  ["Amargasaurus", "Guarding the calf", "Spinosaurus", "Fishing", "Iguanodon", "Up on two legs"],
  ["Styracosaurus", "A wall of horns", "Parasaurolophus", "The call", "Gallimimus", "The race"],
  ["Tyrannosaurus", "The ambush", "Triceratops", "Locked horns", "Ankylosaurus", "The club"],
]

test "each name comes with its scene's title, and a click on it chooses, even on a small phone" {
  set_time_limit(10m)
  tab = viewer.open_on(:mouse, 320, 568)
  for offer in offers {
    hurry_to(tab, the_choice)
    expect tab.texts(css("#choices strong, #choices small")) == offer
    box = tab.bounding_box(offer[2])
    press_at(tab, :mouse, box.x + box.width / 2, box.y + box.height / 2)
    expect title(tab) == "{offer[2]} comes down to the water"
  }
}

// Chooses the last of each three, and then reads the caption of every scene.
fn titles_of_a_mural(tab: BrowserTab) -> List<Text> {
  for offer in offers {
    hurry_to(tab, the_choice)
    tab.click(offer[4])
  }

  hurry_to(tab, the_end)
  List.filled_by(21, scene => {
    viewer.slide_to(tab, scene * 160 + 80, drawn: 0s)
    title(tab)
  })
}

test "another pebble changes the first or third scene of every chosen life, and nothing else" {
  set_time_limit(80m)
  tab = open_world()
  before = titles_of_a_mural(tab)
  tab.click("Back to now")
  wait(1500ms)
  tab.click("Find another pebble")
  after = titles_of_a_mural(tab)
  expect before[17..20]
    == ["Ankylosaurus: The club", "Ankylosaurus: A new star", "Ankylosaurus: Under the silt"]
  expect after[..4] == before[..4] and after[18..] == before[18..]
  for first in [4, 8, 12, 16] {
    expect after[first] != before[first] or after[first + 2] != before[first + 2]
    expect after[first + 1] == before[first + 1] and after[first + 3] == before[first + 3]
  }
}

test "a right click on a passing shadow chooses nobody, where a left click does" {
  set_time_limit(8m)
  tab = open_world()
  hurry_to(tab, the_choice)
  tab.right_click(css("#wall"))
  expect title(tab) == the_choice
  tab.click(css("#wall"))
  expect title(tab) == "Brachiosaurus comes down to the water"
}

test "on a phone, a touch on the miniature's second scene goes to that scene" {
  set_time_limit(8m)
  tab = open_world()
  hurry_to(tab, the_choice)
  tab.resize(390, 664)
  box = tab.bounding_box(css("#miniature"))
  press_at(tab, :mouse, box.x + box.width * 1.2 / 21, box.y + box.height / 2)
  wait(1s)
  expect title(tab) == "Diplodocus: The nesting ground"
}

test "on any screen, the marker goes to within a pixel of a press on the miniature, and follows it" {
  set_time_limit(10m)
  tab = open_world()
  hurry_to(tab, the_end)
  for (width, height) in common_screens {
    tab.resize(width, height)
    box = tab.bounding_box(css("#miniature"))
    for scenes in [0.1, 0.5, 1.2, 1.5, 6.0, 10.5, 18.8, 19.5, 20.7] {
      tab.point_at(css("#miniature"), box.width * scenes / 21, 10.0)
      tab.pointer_down()
      expect (F64(place(tab)) - scenes * 160).abs() <= 3360 / box.width

      // A drag may stray off the miniature. Once it's let go, the pointer moves nothing.
      tab.point_at(css("#miniature"), box.width * 3 / 21, -30.0)
      tab.pointer_up()
      tab.point_at(css("#miniature"), box.width / 2, 10.0)
      expect (F64(place(tab)) - 480).abs() <= 3360 / box.width
    }
  }
}

test "from the start of the wall, the right arrow goes to the first scene, and not to a join" {
  set_time_limit(8m)
  tab = open_world()
  hurry_to(tab, the_choice)
  for _ in 0..5 { tab.press("left") }
  expect place(tab) == 0
  tab.press("right")
  expect place(tab) == 80
}

test "from anywhere, the arrows visit the middle of each scene in turn, and stop at the ends" {
  set_time_limit(10m)
  tab = open_world()
  hurry_to(tab, the_end)
  stops = [0][..] + List.filled_by(21, scene => scene * 160 + 80) + [3328]
  for start in [0, 79, 81, 160, 1680, 3281, 3328] {
    for (key, ahead) in [
      ("left", stops.filter(stop => stop < start).reversed()),
      ("right", stops.filter(stop => stop > start)),
    ] {
      tab.type("Place along the mural", "{start}")
      for stop in ahead {
        tab.press(key)
        expect place(tab) == stop
      }

      tab.press(key)
      expect place(tab) == (if key == "left" { 0 } else { 3328 })
    }
  }
}

test "the handprint's button is bright only while the scene that's in view can take a hand" {
  set_time_limit(8m)
  tab = open_world()
  expect tab.is_disabled(handprint)
  viewer.hurry_to_speck(tab, 266)
  expect not tab.is_disabled(handprint)
  for away in ["left", "w"] {
    tab.press(away)
    expect tab.is_disabled(handprint)
    tab.press("m")
    tab.click("Back to now")
    expect not tab.is_disabled(handprint)
  }

  tab.click(handprint)
  expect tab.is_disabled(handprint)
  expect becomes_true(1m, () => title(tab) == "Diplodocus: The nesting ground")
  expect tab.is_disabled(handprint)

  // The keys are still heard, though the button had the focus when it was dimmed.
  expect becomes_true(7s, () => not tab.is_disabled(handprint))
  tab.press("m")
  expect tab.is_disabled(handprint)
  for moment in [the_choice, the_end] {
    hurry_to(tab, moment)
    expect tab.is_disabled(handprint)
  }
}
