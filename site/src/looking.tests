// Helpers for the tests that look at the picture.
import test_tabs { BoundingBox, BrowserTab, TestColor, becomes_true, css, open_blank_tab, wait }

// At this size the wall is 400 pixels high, so there are four pixels to each of its units.
pub fn open_world() -> BrowserTab {
  tab = open_blank_tab()
  tab.add_gpu()
  tab.resize(800, 528)
  tab.set_frame_rate(2)
  tab.visit("/")
  wait(1s)
  tab
}

pub type Device = mouse | touch_screen

// Comes to the page from another address, so that there's one to go back to. Nothing is drawn.
pub fn open_on(device: Device, width: Int, height: Int) -> BrowserTab {
  tab = open_blank_tab()
  tab.add_gpu()
  if device == :touch_screen { tab.add_touch_screen() }
  tab.resize(width, height)
  tab.set_frame_rate(2)
  tab.visit("/?before")
  tab.visit("/")
  tab.set_gpu_drawing(false)
  wait(1s)
  tab
}

// Lets time pass, and draws only the end of it.
pub fn let_pass(tab: BrowserTab, time: Duration, drawn: Duration = 1s) {
  tab.set_gpu_drawing(false)
  wait(time - drawn)
  tab.set_gpu_drawing(true)
  wait(drawn)
}

pub fn title(tab: BrowserTab) -> Text { tab.texts(css("h2")).join("") }

pub fn detail(tab: BrowserTab) -> Text { tab.texts(css("#caption p")).join("") }

pub fn spent(tab: BrowserTab) -> Int {
  words = detail(tab).replace(",", "").words().list().map(word => word.to_int())
  words[words.size - 5] else panic("the caption has no count of specks")
}

// Hurries on until the caption has this title, and leaves the drawing turned off.
pub fn hurry_to(tab: BrowserTab, wanted: Str) {
  tab.set_gpu_drawing(false)
  tab.click("Hurry")
  expect becomes_true(5m, () => title(tab) == wanted)
  tab.click("Hurry")
}

// The same, until about this many specks have flown.
pub fn hurry_to_speck(tab: BrowserTab, specks: Int) {
  tab.set_gpu_drawing(false)
  tab.click("Hurry")
  expect becomes_true(5m, () => not detail(tab).is_empty() and spent(tab) >= specks - 40)
  tab.click("Hurry")
}

pub fn skip_to(tab: BrowserTab, wanted: Str) {
  hurry_to(tab, wanted)
  let_pass(tab, 1s)
}

// Hurries on to the next choice, and stops just after the passing shadows have come into view.
pub fn skip_to_choice(tab: BrowserTab) {
  skip_to(tab, "Spring comes to the river")
  tab.set_gpu_drawing(false)
  expect becomes_true(10s, () => title(tab) == "Who will swallow it?")
  let_pass(tab, 1s)
}

pub fn slide_to(tab: BrowserTab, place: Int, drawn: Duration = 1s) {
  tab.type("Place along the mural", "{place}")
  let_pass(tab, 2s, drawn: drawn)
}

pub fn is_within(inner: BoundingBox, outer: BoundingBox) -> Bool {
  outer.x <= inner.x
    and inner.x + inner.width <= outer.x + outer.width
    and outer.y <= inner.y
    and inner.y + inner.height <= outer.y + outer.height
}

// A hundred colors, from a grid over a rectangle of the picture.
pub fn colors_in(tab: BrowserTab, left: F64, top: F64, width: F64, height: F64) -> List<TestColor> {
  List.filled_by(100, k => {
    tab.color_at(
      css("canvas"),
      left + width * (F64(k % 10) + 0.5) / 10,
      top + height * (F64(k / 10) + 0.5) / 10,
    )
  })
}

pub fn colors_of(tab: BrowserTab, selector: Str) -> List<TestColor> {
  box = tab.bounding_box(css(selector))
  colors_in(tab, box.x, box.y, box.width, box.height)
}

// These two take places within the scene that's in the middle of the picture.
pub fn wall_color(tab: BrowserTab, x: F64, y: F64) -> TestColor {
  tab.color_at(css("canvas"), 80 + x * 4, y * 4)
}

pub fn wall_colors(tab: BrowserTab, x: F64, y: F64, width: F64, height: F64) -> List<TestColor> {
  colors_in(tab, 80 + x * 4, y * 4, width * 4, height * 4)
}

pub fn brightness(color: TestColor) -> Int { (Int(color.r) + color.g + color.b) / 3 }

pub type Hue = plaster | gray | ochre | red | green | blue | violet

pub fn hue(color: TestColor) -> Hue {
  (r, g, b) = (Int(color.r), Int(color.g), Int(color.b))
  (most, least) = (max(r, max(g, b)), min(r, min(g, b)))
  if (most - least) * 10 < most * 3 {
    return if least > 170 { :plaster } else { :gray }
  }

  if most == g { return :green }
  if most == b {
    return if r > g { :violet } else { :blue }
  }

  if (g - b) * 4 > r - b { :ochre } else { :red }
}

pub fn count(colors: [TestColor], wanted: Hue) -> Int {
  colors.count(color => hue(color) == wanted)
}
