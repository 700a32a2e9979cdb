// Tests of the gestures in controls.stet: that a touch, a click or a drag does its own job, and
// never leaves the page.
import random
import test_tabs { BrowserTab, css, wait }
import ./viewer { Device, let_go, move_to, open_on, place, press_at, put_down, spent, title }

with test_tabs

// Slides a finger from one place on the screen to another.
fn swipe(tab: BrowserTab, from: (F64, F64), to: (F64, F64)) {
  put_down(tab, :touch_screen, from.0, from.1)
  move_to(tab, :touch_screen, to.0, to.1)
  let_go(tab, :touch_screen)
  wait(1s)
}

test "a swipe from the caption, the window or under the miniature keeps the mural, and Back leaves" {
  set_time_limit(8m)
  tab = open_on(:touch_screen, 390, 664)
  wait(30s)
  for from in [(20.0, 560.0), (195.0, 400.0), (30.0, 318.0)] {
    before = spent(tab)
    swipe(tab, from, (389.0, from.1))
    expect tab.address() == "/" and title(tab) == "Diplodocus: The fern plain"
    expect spent(tab) >= before > 0
  }

  for (from, to) in [((30.0, 100.0), (389.0, 100.0)), ((200.0, 293.0), (14.0, 293.0))] {
    swipe(tab, from, to)
    expect tab.is_visible("Back to now")
    tab.tap("Back to now")
    expect not tab.is_visible("Back to now")
  }

  tab.back()
  expect tab.address() == "/?before"
}

test "no swipe leaves the page, wherever it begins, whichever way it goes, with or without a picture" {
  set_time_limit(10m)
  (width, height) = each((390, 664), (568, 320))
  tab = open_on(:touch_screen, width, height)

  // There's now a page to go forward to as well.
  tab.visit("/?after")
  tab.back()
  tab.set_gpu_drawing(false)
  wait(30s)
  tab.tap("Pause")
  specks = spent(tab)
  var rng = random.new(width)
  (right, bottom) = (F64(width - 1), F64(height - 1))
  for has_picture in [true, false] {
    if not has_picture {
      tab.lose_gpu(missing_for: 1m)
      wait(3s)
    }

    for _ in 0..10 {
      (x, y) = (rng.float() * right, rng.float() * bottom)
      for to in [(right, y), (0.0, y), (x, bottom), (x, 0.0)] {
        swipe(tab, (x, y), to)
        expect tab.address() == "/"
      }
    }
  }

  // A reload would have kept the address, and lost the mural.
  wait(30s)
  tab.press("escape")
  expect spent(tab) >= specks > 0 and tab.attribute("Pause", "aria-pressed") == "true"
}

// ## What became of the one before

fn paused_at_the_choice(device: Device) -> BrowserTab {
  tab = open_on(device, 390, 664)
  viewer.hurry_to_start_of_choice(tab)
  wait(2s)
  tab.click("Pause")
  tab
}

// `meanwhile` is called once the page has said that it has no GPU. Then the picture comes back.
fn lose_picture(tab: BrowserTab, meanwhile: fn()) {
  tab.lose_gpu(missing_for: 5s)
  wait(3s)
  expect tab.is_visible("This page needs WebGPU.")
  meanwhile()
  wait(7s)
}

// Drags the wall and stops before letting go. It gives the place that was reached, and comes back.
fn place_after_mouse_drag(tab: BrowserTab) -> Int {
  put_down(tab, :mouse, 40.0, 30.0)
  move_to(tab, :mouse, 340.0, 30.0)
  wait(1s)
  let_go(tab, :mouse)
  reached = place(tab)
  tab.click("Back to now")
  wait(2s)
  reached
}

test "a touch chooses a shadow, though a finger was on the wall when the picture went" {
  set_time_limit(8m)
  tab = paused_at_the_choice(:touch_screen)
  put_down(tab, :touch_screen, 100.0, 30.0)
  lose_picture(tab, () => let_go(tab, :touch_screen))
  press_at(tab, :touch_screen, 285.0, 155.0)
  expect title(tab) == "Stegosaurus comes down to the water"
}

test "the wall follows only a drag, though a button was held on it when the picture went" {
  set_time_limit(8m)
  tab = paused_at_the_choice(:mouse)
  (now, dragged) = (place(tab), place_after_mouse_drag(tab))
  put_down(tab, :mouse, 100.0, 30.0)
  lose_picture(tab, () => let_go(tab, :mouse))
  tab.point_at(css("#wall"), 300.0, 30.0)
  expect place(tab) == now
  expect place_after_mouse_drag(tab) == dragged and dragged != now
}

// The ways that a drag can end.
type Ending =
  | flicked
  | canceled
  | second_finger
  | lifted_with_no_picture
  | held_till_picture_is_back

// A mouse has no second finger, and nothing cancels its drag.
fn Ending.suits(self, device: Device) -> Bool {
  device == :touch_screen or self is not :canceled | :second_finger
}

fn drag_across(tab: BrowserTab, device: Device, y: F64, ending: Ending) {
  put_down(tab, device, 20.0, y)
  move_to(tab, device, 60.0, y)
  match ending {
    :flicked => {
      move_to(tab, device, 380.0, y)
      let_go(tab, device)
    }
    :canceled => tab.cancel_touch()
    :second_finger => {
      tab.finger_down(css("main"), 60.0, y + 8, finger: 2)
      tab.finger_up()
      tab.finger_move(css("main"), 380.0, y + 8, finger: 2)
      tab.finger_up(finger: 2)
    }
    :lifted_with_no_picture => lose_picture(tab, () => let_go(tab, device))
    :held_till_picture_is_back => {
      lose_picture(tab, () => {})
      let_go(tab, device)
    }
  }
}

// The gestures that may come next, on a screen of 390 by 664.
type Gesture = tap_hurry | tap_a_scene | drag_wall | drag_miniature | hover_and_right_click

// Goes back to now by the keys alone, makes a gesture, and says what came of it.
fn outcome(tab: BrowserTab, device: Device, gesture: Gesture) -> (Int, Int) {
  tab.type("Place along the mural", "3360")
  match gesture {
    :tap_hurry => press_at(tab, device, if device == :mouse { 290.0 } else { 260.0 }, 636.0)
    :tap_a_scene => {
      tab.press("w")
      press_at(tab, device, 150.0, 100.0)
    }
    :drag_wall | :drag_miniature => {
      y = if gesture == :drag_wall { 30.0 } else { 293.0 }
      put_down(tab, device, 20.0, y)
      move_to(tab, device, 66.0, y)
      wait(500ms)
      let_go(tab, device)
    }
    :hover_and_right_click => {
      tab.point_at(css("#miniature"), 20.0, 10.0)
      tab.point_at(css("#wall"), 300.0, 30.0)
      tab.right_click(css("#wall"))
    }
  }

  pressed = tab.count(css("#tools [aria-pressed=true]"))
  if gesture == :tap_hurry { tab.press("h") }
  (place(tab), pressed)
}

// Each gives the place along the mural, where now is 720, and how many of the buttons are on.
table usual(gesture: Gesture) -> (Int, Int) {
  :tap_hurry             => (720, 2)
  :tap_a_scene           => (240, 1)
  :drag_wall             => (702, 1)
  :drag_miniature        => (495, 1)
  :hover_and_right_click => (720, 1)
}

test "each gesture does its usual job, wherever the drag before it was and however that ended" {
  set_time_limit(15m)
  device = each(Device.touch_screen, Device.mouse)
  tab = paused_at_the_choice(device)
  var wrong = List<Text>()
  for (part, y) in [("wall", 30.0), ("miniature", 290.0), ("caption", 590.0)] {
    for ending in Ending.all.filter(way => way.suits(device)) {
      for gesture in Gesture.all {
        drag_across(tab, device, y, ending)
        (reached, pressed) = outcome(tab, device, gesture)
        if (reached, pressed) != usual(gesture) {
          wrong.push("{gesture.name} gave {reached}, {pressed} after {part} {ending.name}")
        }
      }
    }
  }

  expect wrong == []
}

test "a drag on the miniature goes on when the finger before it lifts" {
  set_time_limit(8m)
  tab = paused_at_the_choice(:touch_screen)
  tab.finger_down(css("main"), 40.0, 293.0)
  tab.finger_down(css("main"), 20.0, 293.0, finger: 2)
  tab.finger_up()
  tab.finger_move(css("main"), 66.0, 293.0, finger: 2)
  expect place(tab) == usual(:drag_miniature).0
}
