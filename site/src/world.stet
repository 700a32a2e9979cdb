// Everything that moves. None of it is on the GPU.
import ./story/staging
import ./story/story { Story }

const step_seconds: F32 = 1.0 / 60.0

pub type World { pub readonly story: Story, unspent: F32 = 0 }

pub fn World.new(seed: Int) -> World { World { story: Story(seed) } }

// The place along the wall that's in the middle of the picture.
pub fn World.gaze(self) -> F32 { staging.focus(@story) }

pub fn World.advance(edit self, seconds: F32) {
  @unspent += seconds
  while @unspent >= step_seconds {
    @story.step(step_seconds)
    @unspent -= step_seconds
  }
}
