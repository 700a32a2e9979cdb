// The stone, in whole numbers. The only thing that can happen to it is to lose its outermost grain.
import random
import ./strata { Pigment }

pub const corner_count = 18

// Lengths are in nanometers. The core is too hard to wear, and is what the child takes home.
pub const core_radius = 5_000_000
pub const grain_depth = 1000
pub const jag_divisor = 30_000

// How far a corner sticks out.
pub type Jag = Int where 0 <= it <= 1000
pub const mean_jag: Jag = 550

pub type GrainCount = Int where 0 <= it <= 1_000_000

const typical_jags: List<Jag> = [
  900, 620, 520, 600, 880, 640, 260, 160, 260, 560, 900, 640, 560, 700, 400, 100, 160, 440,
]

// `grains` is all that the stone began with, from the outside in, and the first `worn` are gone.
pub type Pebble {
  pub readonly grains: List<Pigment>,
  pub readonly jags: List<Jag>,
  pub readonly worn: Size = 0,
}
  claim @worn <= @grains.size

pub fn Pebble.new(seed: Int) -> Pebble {
  claim result.worn == 0

  var rng = random.new(seed), jags = List<Jag>()
  for jag in typical_jags { jags.push(jag + rng.below(100)) }

  Pebble { grains: strata.grains(), jags }
}

pub fn Pebble.left(self) -> Size { @grains.size - @worn }

// Knocks off the outermost grain and returns it, unless only the core is left.
pub fn Pebble.chip(edit self) -> Pigment? {
  claim result == (old @grains).get(old @worn)
  claim @worn == old @worn + (if result is none { 0 } else { 1 })
  claim @grains == old @grains and @jags == old @jags

  grain = try @grains.get(@worn)
  @worn += 1
  grain
}

// How far a corner is from the middle, when `left` grains remain. A jag goes by the square of
// what's left, so corners wear faster than hollows, and the stone grows round as it grows small.
pub fn radius(jag: Jag, left: GrainCount) -> Int {
  claim result >= core_radius
  claim if left == 0 { result == core_radius }

  core_radius + grain_depth * left + jag * left * left / jag_divisor
}

pub proof fn only_shrinks(jag: Jag, before: GrainCount, after: GrainCount) {
  claim if after < before { radius(jag, after) < radius(jag, before) }
}
