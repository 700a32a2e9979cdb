// Everything that moves. None of it is on the GPU.
import ./art/sketch { Sketch }
import ./scenes/setting { Setting }
import ./story/painter { Painter }
import ./figures/long_necks
import ./rules/mural { Mural }
import ./story/gizzard { Gizzard }

const step_seconds: F32 = 1.0 / 60.0

pub type World {
  pub readonly mural: Mural,
  pub readonly gizzard: Gizzard,
  painter: Painter,
  pub readonly time: F32 = 0,
  unspent: F32 = 0,
}

pub fn World.new(seed: Int) -> World {
  mural = Mural(seed)
  var scene = Sketch(seed, 0)
  Setting.fern_plain.compose(edit scene, long_necks.diplodocus())
  World { gizzard: Gizzard(seed, mural.pebble), mural, painter: Painter(scene.fit(0)) }
}

pub fn World.advance(edit self, seconds: F32) {
  @unspent += seconds
  while @unspent >= step_seconds {
    @gizzard.step(step_seconds, 1, @mural.pebble)
    @time += step_seconds
    @painter.grind(edit @mural, step_seconds, @gizzard.contact, @time)
    @unspent -= step_seconds
  }
}
