// The story, and all that the viewer can do to it. None of this is on the GPU.
import shading { Vec2, saturate }
import ./figures/species { Species }
import ./story/staging
import ./story/story { Story }

const step_seconds: F32 = 1.0 / 60.0

// `shaken` is how many more seconds the stones will rattle for.
pub type World {
  pub readonly story: Story,
  pub is_paused: Bool = false,
  pub is_hurried: Bool = false,
  shaken: F32 = 0,
  unspent: F32 = step_seconds / 2,
}

pub fn World.new(seed: Int) -> World { World { story: Story(seed) } }

// The place along the wall that's in the middle of the picture.
pub fn World.gaze(self) -> F32 { staging.focus(@story) }

pub fn World.advance(edit self, seconds: F32) {
  if not @is_paused {
    @unspent += seconds * (if @is_hurried { 4 } else { 1 })
  }

  while @unspent >= step_seconds {
    @story.step(step_seconds, shaking: 1 + 2 * saturate(@shaken))
    @unspent -= step_seconds
  }

  @shaken -= seconds
}

pub fn World.shake(edit self) { @shaken = 2.5 }

// ## Choosing a host

pub fn World.choices(self) -> List<Species> {
  if @story.act == :parade { @story.passersby() } else { [] }
}

pub fn World.choose(edit self, animal: Species) {
  @story.choose(animal)
  @is_paused = false
}

// Chooses the passing animal that's at a place on the wall, if there is one.
pub fn World.touch(edit self, at: Vec2) {
  nearest = staging.actors(@story).min_by(actor => (actor.hold(1) - at).length()) else return
  if (nearest.hold(1) - at).length() > 26 { return }
  if nearest.host is :animal(kind) and @choices().has(kind) { @choose(kind) }
}
