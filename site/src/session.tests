// Tests that a touch, a click or a drag does its own job, and never leaves the page.
import random
import test_tabs { BrowserTab, css, wait }
import ./looking { open_on, spent, title }

with test_tabs

// Slides a finger from one place on the screen to another.
fn swipe(tab: BrowserTab, from: (F64, F64), to: (F64, F64)) {
  tab.finger_down(css("main"), from.0, from.1)
  tab.finger_move(css("main"), to.0, to.1)
  tab.finger_up()
  wait(1s)
}

test "a swipe from the caption, the window or under the miniature keeps the mural, and Back leaves" {
  set_time_limit(8m)
  tab = open_on(:touch_screen, 390, 664)
  wait(30s)
  for from in [(20.0, 560.0), (195.0, 400.0), (30.0, 318.0)] {
    before = spent(tab)
    swipe(tab, from, (389.0, from.1))
    expect tab.address() == "/" and title(tab) == "Diplodocus: The fern plain"
    expect spent(tab) >= before > 0
  }

  for (from, to) in [((30.0, 100.0), (389.0, 100.0)), ((200.0, 293.0), (14.0, 293.0))] {
    swipe(tab, from, to)
    expect tab.is_visible("Back to now")
    tab.tap("Back to now")
    expect not tab.is_visible("Back to now")
  }

  tab.back()
  expect tab.address() == "/?before"
}

test "no swipe leaves the page, wherever it begins, whichever way it goes, with or without a picture" {
  set_time_limit(10m)
  (width, height) = each((390, 664), (568, 320))
  tab = open_on(:touch_screen, width, height)

  // There's now a page to go forward to as well.
  tab.visit("/?after")
  tab.back()
  tab.set_gpu_drawing(false)
  wait(30s)
  tab.tap("Pause")
  specks = spent(tab)
  var rng = random.new(width)
  (right, bottom) = (F64(width - 1), F64(height - 1))
  for has_picture in [true, false] {
    if not has_picture {
      tab.lose_gpu(missing_for: 1m)
      wait(3s)
    }

    for _ in 0..10 {
      (x, y) = (rng.float() * right, rng.float() * bottom)
      for to in [(right, y), (0.0, y), (x, bottom), (x, 0.0)] {
        swipe(tab, (x, y), to)
        expect tab.address() == "/"
      }
    }
  }

  // A reload would have kept the address, and lost the mural.
  wait(30s)
  tab.press("escape")
  expect spent(tab) >= specks > 0 and tab.attribute("Pause", "aria-pressed") == "true"
}
