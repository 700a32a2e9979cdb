// Helpers for the page's tests: what a viewer does, and the words that they read. The helpers that
// read the picture are in looking.tests.
import test_tabs { BrowserTab, becomes_true, css, open_blank_tab, wait }

// Two of the caption's titles, and the label of a button.
pub const the_choice = "Who will swallow it?"
pub const the_end = "This is what the pebble paid for"
pub const handprint = "Leave a handprint"

// ## Opening the page

// Drawing is most of what these tests cost, so a tab gets only two frames a second.
const frame_rate = 2
pub const one_frame = 1s / frame_rate

// At this size the wall is 400 pixels high, so there are four pixels to each of its units.
pub fn open_world() -> BrowserTab {
  tab = open_blank_tab()
  tab.add_gpu()
  tab.resize(800, 528)
  tab.set_frame_rate(frame_rate)
  tab.visit("/")
  wait(1s)
  tab
}

pub type Device = mouse | touch_screen

// A small phone and a usual one, a phone on its side, and a laptop.
pub const common_screens: List<(Int, Int)> = [(320, 568), (390, 664), (667, 331), (1280, 720)]

// Comes to the page from another address, so that there's one to go back to. Nothing is drawn.
pub fn open_on(device: Device, width: Int, height: Int) -> BrowserTab {
  tab = open_blank_tab()
  tab.add_gpu()
  if device == :touch_screen { tab.add_touch_screen() }
  tab.resize(width, height)
  tab.set_frame_rate(frame_rate)
  tab.visit("/?before")
  tab.visit("/")
  tab.set_gpu_drawing(false)
  wait(1s)
  tab
}

// ## Reading it

pub fn title(tab: BrowserTab) -> Text { tab.texts(css("h2")).join("") }

pub fn detail(tab: BrowserTab) -> Text { tab.texts(css("#caption p")).join("") }

pub fn spent(tab: BrowserTab) -> Int {
  words = detail(tab).replace(",", "").words().list().map(word => word.to_int())
  words[words.size - 5] else panic("the caption has no count of specks")
}

// The caption has no count while there's a choice to make.
pub fn has_spent(tab: BrowserTab, specks: Int) -> Bool {
  not detail(tab).is_empty() and spent(tab) >= specks
}

// Where the viewer is along the mural, in the wall's units.
pub fn place(tab: BrowserTab) -> Int {
  tab.value("Place along the mural").to_int() else panic("a slider's value is a number")
}

// ## Moving through the story

// Lets time pass, and draws only the end of it.
pub fn let_pass(tab: BrowserTab, time: Duration, drawn: Duration = 1s) {
  tab.set_gpu_drawing(false)
  wait(time - drawn)
  tab.set_gpu_drawing(true)
  wait(drawn)
}

// How many specks fly as this time passes.
pub fn spent_in(tab: BrowserTab, time: Duration) -> Int {
  before = spent(tab)
  wait(time)
  spent(tab) - before
}

// Leaves the drawing turned off.
fn hurry_until(tab: BrowserTab, has_arrived: fn() -> Bool) {
  tab.set_gpu_drawing(false)
  tab.click("Hurry")
  expect becomes_true(5m, has_arrived)
  tab.click("Hurry")
}

// Hurries on until the caption has this title. A hurried frame is two seconds of the story, so it
// can step over a title that lasts less than that, as the summer's does.
pub fn hurry_to(tab: BrowserTab, wanted: Str) { hurry_until(tab, () => title(tab) == wanted) }

// Hurries on until about this many specks have flown.
pub fn hurry_to_speck(tab: BrowserTab, specks: Int) {
  hurry_until(tab, () => has_spent(tab, specks - 40))
}

// Hurries on, and then draws a second.
pub fn skip_to(tab: BrowserTab, wanted: Str) {
  hurry_to(tab, wanted)
  let_pass(tab, 1s)
}

// Hurries as far as the spring, and then waits for the first frame of the choice.
pub fn hurry_to_start_of_choice(tab: BrowserTab) {
  hurry_to(tab, "Spring comes to the river")
  expect becomes_true(10s, () => title(tab) == the_choice)
}

// The same, and then draws the second in which the passing shadows come into view.
pub fn skip_to_choice(tab: BrowserTab) {
  hurry_to_start_of_choice(tab)
  let_pass(tab, 1s)
}

pub fn slide_to(tab: BrowserTab, wanted: Int, drawn: Duration = 1s) {
  tab.type("Place along the mural", "{wanted}")
  let_pass(tab, 2s, drawn: drawn)
}

// Goes to the scene before, and waits for the wall to glide there.
pub fn look_back(tab: BrowserTab) {
  tab.press("left")
  wait(1s)
}

// ## A finger or a mouse

// These take places on the screen, and act on whatever is there.
pub fn put_down(tab: BrowserTab, device: Device, x: F64, y: F64) {
  if device == :touch_screen { return tab.finger_down(css("main"), x, y) }
  tab.point_at(css("main"), x, y)
  tab.pointer_down()
}

pub fn move_to(tab: BrowserTab, device: Device, x: F64, y: F64) {
  if device == :mouse {
    tab.point_at(css("main"), x, y)
  } else {
    tab.finger_move(css("main"), x, y)
  }
}

pub fn let_go(tab: BrowserTab, device: Device) {
  if device == :mouse { tab.pointer_up() } else { tab.finger_up() }
}

pub fn press_at(tab: BrowserTab, device: Device, x: F64, y: F64) {
  put_down(tab, device, x, y)
  let_go(tab, device)
}
