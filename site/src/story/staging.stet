// Where the living things and the pebble are on the wall, at each moment of the story. The living
// are only shadows, since they haven't yet been paid for.
import math { pi, tau }
import shading { Vec2, mix, round, saturate, sin, smoothstep, vec2 }
import ../art/sketch
import ../figures/figure { Figure }
import ../figures/pose { Placement, Pose }
import ../figures/ridges
import ../figures/species { Species }
import ../rules/mark { Mark }
import ../rules/strata { SceneId }
import ./story { Story }

// Where the pebble lies between lives, measured within the scene that's next to be painted.
const riverbank = vec2(116, 84)

// How far an animal goes in two steps.
const stride_length: F32 = 28

// `presence` is how dark the shadow is, from 0 to 1.
pub data Actor { species: Species, place: Placement, pose: Pose = Pose {}, presence: F32 = 1 }

fn Actor.figure(self) -> Figure { Figure(@species.anatomy(), @pose) }

pub fn Actor.silhouette(self) -> List<Mark> { @place.marks(@figure().silhouette()) }

pub fn corner_of(scene: Int) -> Vec2 { vec2(F32(scene) * sketch.width, 0) }

pub fn actors(story: Story) -> List<Actor> {
  progress = story.progress()
  match story.act {
    :seasons | :drying | :parting => []
    :parade => parade(story, story.elapsed)
    :approach => approach(story)
    :stoop => [at_pebble(story, smoothstep(0, 0.9, progress))]
    :swallow => [at_pebble(story, smoothstep(0.8, 0, progress))]
    :walk => [walk(setting_out(story), sitter(story, story.scene()), progress)]
    :painting => [
      Actor { ..sitter(story, story.scene()), presence: smoothstep(5, 0, story.elapsed) },
    ]
  }
}

// The animals amble along the far bank, and browse as they go.
fn parade(story: Story, seconds: F32) -> List<Actor> {
  (passing, gone) = (story.passersby(), seconds * 2.2)
  List.filled_by(passing.size, k => {
    browsing = smoothstep(0.3, 1, sin(seconds * 0.5 + F32(k) * 2.4)) * 0.5
    Actor {
      species: passing[k],
      place: Placement {
        at: corner_of(story.scene()) + vec2(28 + F32(k) * 43 + gone, 70),
        scale: 0.42,
      },
      pose: Pose {
        stride: gone * tau / (stride_length * 0.42) + F32(k),
        sway: sin(seconds + F32(k)),
        stoop: browsing,
      },
      presence: smoothstep(0, 1, seconds) * 0.75,
    }
  })
}

// The chosen animal wades across, and the rest go on their way.
fn approach(story: Story) -> List<Actor> {
  goal = at_pebble(story, 0)
  if story.scene() == 0 {
    return [
      walk(
        Actor { ..goal, place: Placement { at: vec2(24, 78), scale: 0.75 } },
        goal,
        story.progress(),
      ),
    ]
  }

  chosen = parade(story, story.last_act_seconds).filter(actor => actor.species == goal.species)
  others = parade(story, story.last_act_seconds + story.elapsed)
    .filter(actor => actor.species != goal.species)
  chosen.map(actor => walk(actor, goal, story.progress())) + others.map(actor => Actor {
    ..actor,
    presence: actor.presence * smoothstep(0.6, 0, story.progress()),
  })
}

fn at_pebble(story: Story, stoop: F32) -> Actor {
  species = story.host_of(story.scene())
  reach = Figure(species.anatomy(), Pose { stoop: 1 }).mouth.x
  at = corner_of(story.scene()) + vec2(riverbank.x - reach, sketch.ground)
  Actor {
    species,
    place: Placement { at },
    pose: Pose { stoop, gape: smoothstep(0.3, 0.8, stoop) * smoothstep(1, 0.95, stoop) },
  }
}

// The host, just as it's painted in a scene.
fn sitter(story: Story, scene: SceneId) -> Actor {
  setting = story.setting_of(scene)
  place = Placement { ..setting.place(), at: corner_of(scene) + setting.place().at }
  Actor { species: story.host_of(scene), place, pose: setting.pose() }
}

fn is_new_life(story: Story) -> Bool { story.scene() % strata.scenes_per_life == 0 }

fn setting_out(story: Story) -> Actor {
  if is_new_life(story) { at_pebble(story, 0) } else { sitter(story, story.scene() - 1) }
}

// A walk is a whole number of strides, so that it ends in the very pose that's asked for.
fn walk(from: Actor, to: Actor, progress: F32) -> Actor {
  gone = smoothstep(0, 0.92, progress)
  strides = max(round((to.place.at - from.place.at).length() / stride_length), 1)
  stride = mix(from.pose.stride.floor_mod(tau) - tau * strides, 0, gone)
  turned = if to.place.at.x < from.place.at.x - 8 {
    smoothstep(0, 0.1, progress) * smoothstep(0.95, 0.85, progress)
  } else {
    0
  }

  pose = from.pose * smoothstep(0.25, 0, progress) + to.pose * smoothstep(0.7, 1, progress)
  Actor {
    species: to.species,
    place: Placement {
      at: from.place.at.mix(to.place.at, gone),
      scale: mix(from.place.scale, to.place.scale, gone),
      facing: 1 - 2 * turned,
    },
    pose: Pose { ..pose, stride, sway: pose.sway + sin(gone * tau * strides) * 0.5 },
    presence: mix(from.presence, to.presence, gone),
  }
}

// The pebble on the wall. It's out of sight while its host is being painted.
pub data Glimpse { at: Vec2, angle: F32 = 0, opacity: F32 = 1 }

pub fn pebble(story: Story) -> Glimpse? {
  match story.act {
    :seasons | :parade | :approach | :stoop => Glimpse { at: corner_of(story.scene()) + riverbank }
    :swallow => swallowed(story, smoothstep(0.1, 1, story.progress()))
    :walk | :painting => swallowed(story, 1)
    :drying => none
    :parting => rolling_away(story)
  }
}

// The pebble goes from the mouth to the throat, and down the neck to the belly.
fn swallowed(story: Story, depth: F32) -> Glimpse {
  host = actors(story)[0]
  body = host.figure()
  gullet = ridges.slice(body.spine, 1 - depth * 0.45).at
  at = host.place.point(
    body.mouth.mix(gullet, saturate(depth * 8)).mix(body.belly, smoothstep(0.6, 1, depth))
  )
  is_clear_of_paint = smoothstep(8, 24, at.x - corner_of(story.scene()).x)
  Glimpse { at, angle: story.gizzard.pebble().angle, opacity: host.presence * is_clear_of_paint }
}

// The pebble leaves the last scene of a life, and bounces down to the river.
fn rolling_away(story: Story) -> Glimpse {
  host = sitter(story, story.scene() - 1)
  start = match host.species.fate {
    :dies => host.figure().belly
    :coughs => host.figure().mouth
  }

  gone = smoothstep(0.1, 1, story.progress())
  rolling = host.place.point(start).mix(corner_of(story.scene()) + riverbank, gone)
  height =
    mix(rolling.y, riverbank.y, saturate(gone * 4)) - sin(gone * pi * 4).abs() * 26 * (1 - gone)
  Glimpse {
    at: vec2(rolling.x, height),
    angle: gone * tau * 4,
    opacity: saturate(story.elapsed * 3),
  }
}

// How strongly the river and its trees are cast on the wall.
pub fn river_presence(story: Story) -> F32 {
  if not is_new_life(story) or story.act == :drying { return 0 }
  match story.act {
    :parting => smoothstep(0, 0.4, story.progress())
    :painting => smoothstep(4, 0, story.elapsed)
    else => 1
  }
}

// The place along the wall that the story wants in the middle of the picture.
pub fn focus(story: Story) -> F32 {
  is_moving_on = story.act == :parting or (story.act == :walk and not is_new_life(story))
  behind = if is_moving_on { smoothstep(0.9, 0.05, story.progress()) } else { 0 }
  (F32(story.scene()) + 0.5 - behind) * sketch.width
}
