// The story, and all that the viewer can do to it. None of this is on the GPU.
import shading { Vec2, saturate }
import ./art/sketch
import ./figures/species { Species }
import ./story/staging
import ./story/story { Story }
import ./viewpoint { Viewpoint }

const step_seconds: F32 = 1.0 / 60.0

// This is a little longer than a double click.
const settling_seconds: F32 = 0.6

// This is in the wall's units, and is about 25 pixels on a phone.
const fingertip: F32 = 10

// `shaken` is how many more seconds the stones will rattle for, and `settling` is how many are left
// till `is_settled`.
pub type World {
  pub readonly story: Story,
  pub readonly eye: Viewpoint = Viewpoint(),
  pub is_paused: Bool = false,
  pub is_hurried: Bool = false,
  pub shows_whole_mural: Bool = false,
  shaken: F32 = 0,
  settling: F32 = 0,
  unspent: F32 = step_seconds / 2,
}
  // Nothing that's done to a world starts its story again, or takes back any paint.
  claim every method {
    @story.mural.continues(old @story.mural) and @story.seed == old @story.seed
  }

pub fn World.new(seed: Int) -> World { World { story: Story(seed) } }

// The place along the wall that's in the middle of the picture.
pub fn World.gaze(self) -> F32 { max(@eye.place, sketch.width / 2) }

// The story waits for a viewer who is looking back, so that no choice is missed.
pub fn World.advance(edit self, seconds: F32) {
  if not @is_paused and not @is_looking_back() {
    @unspent += seconds * (if @is_hurried { 4 } else { 1 })
  }

  while @unspent >= step_seconds {
    @story.step(step_seconds, shaking: 1 + 2 * saturate(@shaken))
    @unspent -= step_seconds
  }

  @shaken -= seconds
  @settling = if @is_looking_back() { settling_seconds } else { @settling - seconds }
  @eye.glide(seconds, staging.focus(@story))
}

pub fn World.shake(edit self) { @shaken = 2.5 }

// ## Looking back

pub fn World.is_looking_back(self) -> Bool { @eye.goal is not none or @shows_whole_mural }

// Coming back to now puts new things under the pointer. What can't be undone waits for this, so
// that the second half of a double click doesn't do it.
pub fn World.is_settled(self) -> Bool { @settling <= 0 }

// The place that the viewer is at, or is gliding to.
pub fn World.goal(self) -> F32 { @eye.goal else staging.focus(@story) }

pub fn World.slide_to(edit self, place: F32) {
  @eye.slide_to(place, staging.focus(@story))
  @shows_whole_mural = false
}

pub fn World.slide_by(edit self, distance: F32) { @slide_to(@goal() + distance) }

pub fn World.return_to_now(edit self) { @slide_to(staging.focus(@story)) }

// How worn the stone in the window is. Only sliding back along the wall makes it younger.
pub fn World.worn(self) -> Int {
  if @eye.goal is none { @story.mural.pebble.worn } else { viewpoint.worn_at(@story, @eye.place) }
}

// ## Leaving a handprint

// Whoever is looking back isn't watching the scene that the hand would go in.
pub fn World.can_leave_hand(self) -> Bool { @story.can_leave_hand() and not @is_looking_back() }

pub fn World.leave_hand(edit self) {
  claim if not old @can_leave_hand() { identical(self, old self) }
  claim not @can_leave_hand()

  if @can_leave_hand() { @story.leave_hand() }
}

// ## Choosing a host

pub fn World.choices(self) -> List<Species> {
  if @story.act == :parade and not @is_looking_back() { @story.passersby() } else { [] }
}

// This goes by the story's own clock, so it waits and hurries whenever the story does.
pub fn World.seconds_to_choose(self) -> F32? {
  if @story.act == :parade { @story.act.seconds - @story.elapsed } else { none }
}

pub fn World.choose(edit self, animal: Species) {
  if not @is_settled() { return }
  @story.choose(animal)
  @is_paused = false
}

// Chooses the passing animal whose shadow is at a place on the wall, or within a fingertip of it.
pub fn World.touch(edit self, at: Vec2) {
  nearest = staging.actors(@story).min_by(actor => actor.distance_to(at)) else return
  if nearest.distance_to(at) > fingertip { return }
  if nearest.host is :animal(kind) and @choices().has(kind) { @choose(kind) }
}
