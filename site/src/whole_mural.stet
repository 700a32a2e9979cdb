// The whole mural at once, cut into a row for each life. The child ends the last row.
import shading { Vec2, vec2 }
import ./art/sketch
import ./layout { Area, Layout }
import ./rules/strata

const life_width = F32(strata.scenes_per_life) * sketch.width
const row_gap: F32 = 6
const row_pitch = sketch.height + row_gap

// `left` is the place along the wall where the row starts, and `scale` is pixels to a unit.
pub data Row { area: Area, left: F32, scale: F32 }

// The rows up to the end of a scene, as large as will fit beside the round window.
pub fn rows(layout: Layout, scene: Int) -> List<Row> {
  count = min(scene, strata.last_scene - 1) / strata.scenes_per_life + 1
  last_width = F32(scene + 1) * sketch.width - F32(count - 1) * life_width
  widest = if count == 1 { last_width } else { max(life_width, last_width) }
  size = vec2(widest, F32(count) * row_pitch - row_gap)
  room = clear_of_window(layout)
  scale = min(room.size.x / size.x, room.size.y / size.y) * 0.96
  corner = room.center() - size * (scale / 2)
  List.filled_by(count, k => {
    width = if k == count - 1 { last_width } else { life_width }
    top_left = corner + vec2(0, F32(k) * row_pitch * scale)
    area = Area { top_left, size: vec2(width, sketch.height) * scale }
    Row { area, left: F32(k) * life_width, scale }
  })
}

fn clear_of_window(layout: Layout) -> Area {
  (wall, window) = (layout.wall, layout.window)
  taken = vec2(if wall.has(window.top_left) { window.top_left.x + window.size.x } else { 0 }, 0)
  Area { top_left: wall.top_left + taken, size: (wall.size - taken).max(vec2(1, 1)) }
}

// The place along the wall that's shown at a pixel.
pub fn place_at(shown: [Row], pixel: Vec2) -> F32? {
  row = try shown.first_where(candidate => candidate.area.has(pixel))
  row.left + (pixel.x - row.area.top_left.x) / row.scale
}
