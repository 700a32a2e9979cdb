// Where the viewer is looking along the wall, and how old the stone was there.
import shading { exp, mix, saturate }
import ./art/sketch
import ./rules/strata { SceneId }
import ./story/staging
import ./story/story { Story }

// `goal` is none while the viewer is following the story. `place` glides after it.
pub type Viewpoint { pub readonly place: F32 = sketch.width / 2, pub readonly goal: F32? = none }

pub fn Viewpoint.new() -> Viewpoint { Viewpoint {} }

// Sliding as far as the present, or past it, goes back to following the story.
pub fn Viewpoint.slide_to(edit self, wanted: F32, present: F32) {
  @goal = if wanted < present { max(wanted, 0) } else { none }
}

pub fn Viewpoint.glide(edit self, seconds: F32, present: F32) {
  goal = @goal else present
  @place = mix(goal, @place, exp(seconds * -14))
  if (@place - goal).abs() < 0.05 { @place = goal }
}

pub fn scene_at(place: F32) -> SceneId {
  (place / sketch.width).to_int_clamped(0, strata.last_scene)
}

// These two give the nearest middle of a scene on one side of a place, which may be off the wall.
pub fn middle_before(place: F32) -> F32 {
  ((place / sketch.width - 0.5).ceil() - 0.5) * sketch.width
}

pub fn middle_after(place: F32) -> F32 {
  ((place / sketch.width + 0.5).floor() + 0.5) * sketch.width
}

// How many grains had gone by this place. A scene's own are spread evenly across its width,
// or as far as the present if that's within it, since nobody can slide any further.
pub fn worn_at(story: Story, place: F32) -> Int {
  claim story.mural.spent_before(scene_at(place))
    <= result
    <= story.mural.spent_before(scene_at(place) + 1)

  scene = scene_at(place)
  left = staging.corner_of(scene).x
  width = (staging.focus(story) - left).clamp(1, sketch.width)
  grains = story.mural.strokes_of(scene).size
  within = F32(grains) * saturate((place - left) / width)
  story.mural.spent_before(scene) + within.to_int_clamped(0, grains)
}
