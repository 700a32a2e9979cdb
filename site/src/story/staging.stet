// Where the actors and the pebble are on the wall, at each moment of the story.
import math { pi, tau }
import shading { Vec2, mix, saturate, sin, smoothstep, vec2 }
import ../art/sketch
import ../figures/pose { Placement, Pose }
import ../rules/strata { SceneId }
import ../scenes/today
import ./actor { Actor, stride_length }
import ./story { Story }

// Where the pebble lies between lives, measured within the scene that's next to be painted.
const riverbank = vec2(116, 84)
const passing_scale: F32 = 0.42

pub fn corner_of(scene: Int) -> Vec2 { vec2(F32(scene) * sketch.width, 0) }

// ## The actors

// Whoever has the pebble, or is coming for it, is first.
pub fn actors(story: Story) -> List<Actor> {
  progress = story.progress()
  match story.act {
    :seasons | :drying | :parting => []
    :parade => parade(story, story.elapsed)
    :approach => approach(story)
    :stoop => [at_pebble(story, smoothstep(0, 0.9, progress))]
    :rise => [at_pebble(story, smoothstep(0.8, 0, progress))]
    :walk => [setting_out(story).walking(sitter(story, story.scene()), progress)]
    :painting => [sitter(story, story.scene()).faded(smoothstep(5, 0, story.elapsed))]
    :pocketing | :ended => [going_home(story)]
  }
}

// The animals amble along the far bank, and browse as they go.
fn parade(story: Story, seconds: F32) -> List<Actor> {
  (passing, gone) = (story.passersby(), seconds * 2)
  List.filled_by(passing.size, k => {
    at = corner_of(story.scene()) + vec2(26 + F32(k) * 44 + gone, 70)
    stride = gone * tau / (stride_length * passing_scale) + F32(k)
    stoop = smoothstep(0.3, 1, sin(seconds * 0.5 + F32(k) * 2.4)) * 0.5
    Actor {
      host: :animal(passing[k]),
      place: Placement { at, scale: passing_scale },
      pose: Pose { stride, sway: sin(seconds + F32(k)), stoop },
      presence: smoothstep(0, 1, seconds) * 0.75,
    }
  })
}

// The chosen animal wades across, and the rest go on their way.
fn approach(story: Story) -> List<Actor> {
  goal = at_pebble(story, 0)
  entrance = Placement { at: corner_of(story.scene()) + vec2(24, 84), scale: 0.8 }
  alone = Actor { ..goal, place: entrance, presence: if story.scene() == 0 { 1 } else { 0 } }
  start = parade(story, story.last_act_seconds).first_where(one => one.host == goal.host) else alone
  others = parade(story, story.last_act_seconds + story.elapsed)
    .filter(other => other.host != goal.host)
    .map(other => other.faded(smoothstep(0.6, 0, story.progress())))
  [start.walking(goal, story.progress())] + others
}

fn at_pebble(story: Story, stoop: F32) -> Actor {
  host = story.host_of(story.scene())
  reach = host.hold(Pose { stoop: 1 }, 0).x
  at = corner_of(story.scene()) + vec2(riverbank.x - reach, sketch.ground)
  gape = smoothstep(0.3, 0.8, stoop) * smoothstep(1, 0.95, stoop)
  Actor { host, place: Placement { at }, pose: Pose { stoop, gape } }
}

// The host, just as it's painted in a scene.
fn sitter(story: Story, scene: SceneId) -> Actor {
  setting = story.setting_of(scene)
  var place = setting?.place() else today.place
  place.at += corner_of(scene)
  Actor { host: story.host_of(scene), place, pose: setting?.pose() else today.stance }
}

fn setting_out(story: Story) -> Actor {
  if story.is_new_life() { at_pebble(story, 0) } else { sitter(story, story.scene() - 1) }
}

// The child walks out past the end of the paint, takes a last look at the stone, and puts it away.
fn going_home(story: Story) -> Actor {
  painted = sitter(story, story.scene())
  beyond = Actor {
    host: :child,
    place: Placement { ..painted.place, at: painted.place.at + vec2(68, 0) },
  }

  var child = painted.walking(beyond, saturate(story.progress() / 0.6))
  child.pose.lift = smoothstep(0.95, 0.75, story.progress())
  child
}

// ## The pebble

pub data Glimpse { at: Vec2, angle: F32 = 0, opacity: F32 = 1 }

// The pebble shows through an animal's shadow, but not through its portrait. The child holds it up
// in front of hers.
pub fn pebble(story: Story) -> Glimpse? {
  match story.act {
    :seasons | :parade | :approach | :stoop => Glimpse { at: corner_of(story.scene()) + riverbank }
    :painting | :drying if story.is_today() => Glimpse { at: sitter(story, story.scene()).hold(0) }
    :rise => carried(story, smoothstep(0.1, 1, story.progress()))
    :walk | :painting | :pocketing => carried(story, 1)
    :drying | :ended => none
    :parting => rolling_away(story)
  }
}

fn carried(story: Story, depth: F32) -> Glimpse {
  host = actors(story)[0]
  at = host.hold(depth)
  clear_of_paint = smoothstep(8, 24, at.x - corner_of(story.scene()).x)
  Glimpse { at, angle: story.gizzard.pebble().angle, opacity: host.presence * clear_of_paint }
}

// The pebble leaves the last scene of a life, and bounces down to the river.
fn rolling_away(story: Story) -> Glimpse {
  last = story.scene() - 1
  start = sitter(story, last).hold(if story.setting_of(last) == :cough { 0 } else { 1 })
  gone = smoothstep(0.1, 1, story.progress())
  x = mix(start.x, corner_of(story.scene()).x + riverbank.x, gone)
  y = mix(start.y, riverbank.y, saturate(gone * 4)) - sin(gone * pi * 4).abs() * 26 * (1 - gone)
  Glimpse { at: vec2(x, y), angle: gone * tau * 4, opacity: saturate(story.elapsed * 3) }
}

// ## The setting

// How strongly the river and its trees are cast on the wall.
pub fn river_presence(story: Story) -> F32 {
  if not story.is_new_life() { return 0 }
  match story.act {
    :parting => smoothstep(0, 0.4, story.progress())
    :seasons | :parade | :approach | :stoop | :rise | :walk => 1
    :painting => smoothstep(4, 0, story.elapsed)
    :drying | :pocketing | :ended => 0
  }
}

// The place along the wall that the story wants in the middle of the picture.
pub fn focus(story: Story) -> F32 {
  ahead = match story.act {
    :walk if story.is_new_life() => 0
    :walk | :parting => -smoothstep(0.9, 0.05, story.progress())
    :pocketing | :ended => smoothstep(0, 0.5, story.progress()) * 0.3
    else => 0
  }

  (F32(story.scene()) + 0.5 + ahead) * sketch.width
}
