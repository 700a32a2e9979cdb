// The year that goes by while the pebble lies by the river.
import shading { smoothstep }
import ./story { Story }

pub table Season | title: Str {
  autumn         | "Autumn"
  winter         | "Winter"
  spring         | "Spring"
  summer         | "Summer"
}

// It's summer whenever the seasons aren't passing.
fn year(story: Story) -> F32 {
  if story.act == :seasons { story.progress() * 3.6 - 0.3 } else { 4 }
}

pub fn now(story: Story) -> Season { Season.all[year(story).to_int_clamped(0, 3)] }

// How far into a season the year is. This rises to 1 and falls again, as each blends into the next.
pub fn Season.strength(self, story: Story) -> F32 {
  smoothstep(0.8, 0.2, (year(story) - F32(Int(self)) - 0.5).abs())
}
