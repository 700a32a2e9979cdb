// Random numbers in the form that the picture wants them. The same seed gives the same numbers.
import random

pub type Chance { rng: random.Rng }

pub fn Chance.new(seed: Int, stream: Int = 0) -> Chance {
  Chance { rng: random.stream(seed, stream) }
}

pub fn Chance.between(edit self, low: F32, high: F32) -> F32 {
  low + (high - low) * F32(@rng.float())
}

// A number that's no further than `reach` from zero.
pub fn Chance.within(edit self, reach: F32) -> F32 { @between(-reach, reach) }

pub fn Chance.below(edit self, count: Int) -> Int { @rng.below(count) }

// Skips the next `count` numbers, and returns a copy that starts with them. What comes next here is
// then the same however many the copy uses.
pub fn Chance.set_aside(edit self, count: Size) -> Chance {
  reserved = copy self
  for _ in 0..count { _ = @rng.float() }
  reserved
}
