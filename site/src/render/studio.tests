// Tests that a finished scene stays as it is on the screen, wherever it's shown.
import test_tabs { BrowserTab, TestColor, becomes_true, css }
import ../looking { brightness }
import ../viewer { has_spent, let_pass, one_frame, skip_to, slide_to, the_end }

with test_tabs

// On a tall screen the round window is below the wall, and hides none of it. This one shows a scene
// and 20 units on each side, with three pixels to a unit.
fn open_tall_world() -> BrowserTab {
  tab = viewer.open_world()
  tab.resize(600, 667)
  tab
}

// Hurries on, and stops just before the story leaves this scene, when its last stroke has dried.
fn skip_to_dried(tab: BrowserTab, scene: Int) {
  tab.set_gpu_drawing(false)
  tab.click("Hurry")
  expect becomes_true(1m, () => has_spent(tab, scene * 800 + 650))
  tab.click("Hurry")
  expect becomes_true(10s, () => has_spent(tab, scene * 800 + 800))
  let_pass(tab, 3.5s)  // A whole second is drawn, so that the miniature is too.
}

fn look_at(tab: BrowserTab, scene: Int) { slide_to(tab, scene * 160 + 80, drawn: one_frame) }

data Pixel { at: Vec2, color: TestColor }

fn pixel(tab: BrowserTab, at: Vec2) -> Pixel {
  Pixel { at, color: tab.color_at(css("canvas"), F64(at.x), F64(at.y)) }
}

// Pixels that are spread evenly over an area, with no two in one row or column.
fn scatter(tab: BrowserTab, area: Area, count: Size) -> List<Pixel> {
  List.filled_by(count, k => {
    within = vec2((F32(k) + 0.5) / F32(count), shading.fract(F32(k) * 0.618034))
    pixel(tab, area.top_left + area.size * within)
  })
}

fn changed(tab: BrowserTab, pixels: [Pixel]) -> List<(Pixel, TestColor)> {
  pixels.map(was => (was, pixel(tab, was.at).color)).filter(((was, now)) => now != was.color)
}

// A rectangle of the scene that's in the middle of the picture.
fn on_wall(x: F32, y: F32, width: F32, height: F32) -> Area {
  Area { top_left: vec2(x + 20, y) * 3, size: vec2(width, height) * 3 }
}

pub fn area_of(tab: BrowserTab, selector: Str) -> Area {
  box = tab.bounding_box(css(selector))
  Area { top_left: vec2(F32(box.x), F32(box.y)), size: vec2(F32(box.width), F32(box.height)) }
}

fn cell_of(row: Area, index: Int, count: Int) -> Area {
  size = row.size / vec2(F32(count), 1)
  Area { top_left: row.top_left + vec2(size.x * F32(index), 0), size }
}

pub fn in_miniature(tab: BrowserTab, scene: Int) -> Area {
  cell_of(area_of(tab, "#miniature"), scene, 21)
}

// Where a scene is in the whole mural, when the story has got as far as `latest`.
pub fn in_whole_mural(tab: BrowserTab, scene: Int, latest: Int) -> Area {
  layout = Layout {
    screen: area_of(tab, "canvas").size,
    wall: area_of(tab, "#wall"),
    window: area_of(tab, "#window"),
    miniature: area_of(tab, "#miniature"),
  }

  (rows, life) = (whole_mural.rows(layout, latest), min(scene / 4, 4))
  count = if life == rows.size - 1 { latest + 1 - life * 4 } else { 4 }
  cell_of(rows[life].area, scene - life * 4, count)
}

// A small picture's last pixel is partly the next scene's.
fn short_of_next(cell: Area) -> Area { Area { ..cell, size: cell.size - vec2(1, 0) } }

// A scene's tree and its frayed edge stand in the place for the next scene, which shows through
// wherever they're thin. `trunk` is solid paint there, and `dark_join` is the rest that's dark.
data Finished {
  face: List<Pixel>,
  miniature: List<Pixel>,
  trunk: List<Pixel>,
  dark_join: List<Pixel>,
}

fn Finished.new(tab: BrowserTab, scene: Int) -> Finished {
  Finished {
    face: scatter(tab, on_wall(0, 0, 160, 100), 800) + scatter(tab, on_wall(156, 0, 4, 100), 200),
    miniature: scatter(tab, short_of_next(in_miniature(tab, scene)), 100),
    trunk: scatter(tab, on_wall(161.5, 97, 1, 3), 10),
    dark_join: scatter(tab, on_wall(160, 0, 20, 100), 300)
      .filter(dot => brightness(dot.color) < 80),
  }
}

fn Finished.expect_unchanged(self, tab: BrowserTab) {
  expect changed(tab, @face + @trunk) == []
  expect changed(tab, @miniature) == []

  // Paint or shadow that goes behind can only darken it, since the plaster is nearly white.
  expect changed(tab, @dark_join)
      .filter(((was, now)) => brightness(now) > brightness(was.color) + 2)
    == []
}

test "each scene, its join with the next and its miniature look at the end as they did when it dried" {
  set_time_limit(60m)
  tab = open_tall_world()
  var scenes = List<Finished>()
  for scene in 0..20 {
    skip_to_dried(tab, scene)
    dried = Finished(tab, scene)
    expect Set.of(dried.face.map(dot => dot.color)).size > 300 and dried.dark_join.size > 20
    scenes.push(dried)

    // Look again as the host's shadow walks out of it, or as winter comes to the river beside it.
    match scene % 4 {
      0 => let_pass(tab, 2s, drawn: 0s)
      3 => let_pass(tab, 11s, drawn: 0s)
      else => continue
    }

    expect scene % 4 == 0 or viewer.title(tab) == "Winter comes to the river"
    look_at(tab, scene)
    dried.expect_unchanged(tab)
    tab.click("Back to now")
  }

  // The child's scene has no tree, and as it dries she's holding the stone in front of it.
  skip_to_dried(tab, 20)
  last = Finished(tab, 20)
  face = last.face.filter(dot => not on_wall(135, 44.5, 3, 3).has(dot.at))
  scenes.push(Finished { ..last, face, trunk: [], dark_join: [] })

  skip_to(tab, the_end)
  var originals = List<List<Pixel>>()
  for scene, dried in scenes {
    look_at(tab, scene)
    dried.expect_unchanged(tab)
    originals.push(scatter(tab, on_wall(0, 0, 160, 100), 150))
  }

  // A blank would stay the same too, so each small picture has to look most like its own scene.
  slide_to(tab, 0, drawn: 0s)
  show_whole_mural(tab)
  for scene in 0..=20 {
    for cell in [in_miniature(tab, scene), in_whole_mural(tab, scene, 20)] {
      expect most_like(scatter(tab, cell, 150), originals) == scene
    }
  }
}

fn show_whole_mural(tab: BrowserTab) {
  tab.click("See the whole mural")
  let_pass(tab, one_frame, drawn: one_frame)
}

fn most_like(small: [Pixel], originals: [List<Pixel>]) -> Int? {
  gaps = originals.map(
    original => List.filled_by(small.size, k => gap(small[k].color, original[k].color)).sum()
  )
  gaps.find(try gaps.min())
}

fn gap(a: TestColor, b: TestColor) -> Int {
  (Int(a.r) - b.r).abs() + (Int(a.g) - b.g).abs() + (Int(a.b) - b.b).abs()
}

// Its rows move whenever one is added, so they can be compared only within a life.
test "in the whole mural, a life leaves all the scenes before it exactly as they were" {
  set_time_limit(40m)
  tab = open_tall_world()
  for first in [4, 8, 12, 16, 20] {
    skip_to(tab, "Winter comes to the river")
    show_whole_mural(tab)
    earlier = List.filled_by(
      first,
      scene => scatter(tab, short_of_next(in_whole_mural(tab, scene, first)), 100),
    )
    expect earlier.all(pixels => Set.of(pixels.map(dot => dot.color)).size > 50)
    tab.click("Back to now")

    skip_to_dried(tab, min(first + 3, 20))
    show_whole_mural(tab)
    for pixels in earlier { expect changed(tab, pixels) == [] }
    tab.click("Back to now")
  }
}
