// Everything that moves. None of it is on the GPU.
import ./rules/mural { Mural }
import ./story/gizzard { Gizzard }

const step_seconds: F32 = 1.0 / 60.0

pub type World { pub readonly mural: Mural, pub readonly gizzard: Gizzard, unspent: F32 = 0 }

pub fn World.new(seed: Int) -> World {
  mural = Mural(seed)
  World { gizzard: Gizzard(seed, mural.pebble), mural }
}

pub fn World.advance(edit self, seconds: F32) {
  @unspent += seconds
  while @unspent >= step_seconds {
    @gizzard.step(step_seconds, 1, @mural.pebble)
    @unspent -= step_seconds
  }
}
