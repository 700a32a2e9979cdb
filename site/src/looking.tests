// Helpers for the tests that look at the picture.
import test_tabs { BrowserTab, TestColor, css }

// A hundred colors, from a grid over a rectangle of the picture.
pub fn colors_in(tab: BrowserTab, left: F64, top: F64, width: F64, height: F64) -> List<TestColor> {
  List.filled_by(100, k => {
    tab.color_at(
      css("canvas"),
      left + width * (F64(k % 10) + 0.5) / 10,
      top + height * (F64(k / 10) + 0.5) / 10,
    )
  })
}

pub fn colors_of(tab: BrowserTab, selector: Str) -> List<TestColor> {
  box = tab.bounding_box(css(selector))
  colors_in(tab, box.x, box.y, box.width, box.height)
}

// These two take places within the scene that's in the middle of `viewer.open_world`'s picture.
pub fn wall_color(tab: BrowserTab, x: F64, y: F64) -> TestColor {
  tab.color_at(css("canvas"), 80 + x * 4, y * 4)
}

pub fn wall_colors(tab: BrowserTab, x: F64, y: F64, width: F64, height: F64) -> List<TestColor> {
  colors_in(tab, 80 + x * 4, y * 4, width * 4, height * 4)
}

pub fn brightness(color: TestColor) -> Int { (Int(color.r) + color.g + color.b) / 3 }

pub type Hue = plaster | gray | ochre | red | green | blue | violet

pub fn hue(color: TestColor) -> Hue {
  (r, g, b) = (Int(color.r), Int(color.g), Int(color.b))
  (most, least) = (max(r, max(g, b)), min(r, min(g, b)))
  if (most - least) * 10 < most * 3 {
    return if least > 170 { :plaster } else { :gray }
  }

  if most == g { return :green }
  if most == b {
    return if r > g { :violet } else { :blue }
  }

  if (g - b) * 4 > r - b { :ochre } else { :red }
}

pub fn count(colors: [TestColor], wanted: Hue) -> Int {
  colors.count(color => hue(color) == wanted)
}
