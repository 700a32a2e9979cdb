// Everything that moves. None of it is on the GPU.
import shading { vec2 }
import ./art/sketch { Sketch }
import ./scenery/land { Planting }
import ./scenery/sky
import ./story/painter { Painter }
import ./figures/figure { Figure }
import ./figures/long_necks
import ./figures/portrait { Sitting }
import ./figures/pose { Placement, Pose }
import ./rules/mural { Mural }
import ./story/gizzard { Gizzard }

const step_seconds: F32 = 1.0 / 60.0

pub type World {
  pub readonly mural: Mural,
  pub readonly gizzard: Gizzard,
  painter: Painter,
  pub readonly time: F32 = 0,
  unspent: F32 = 0,
}

pub fn World.new(seed: Int) -> World {
  mural = Mural(seed)
  var scene = Sketch(seed, 0)
  host = Figure(long_necks.diplodocus(), Pose {})
  portrait.paint(edit scene, host, Sitting { place: Placement { at: vec2(80, sketch.ground) } })
  land.grow(edit scene, Planting {
    plant: :tree_fern,
    count: 5,
    level: 73,
    height: 20,
    tone: 0.45,
    nearness: -3,
  })

  land.grow(edit scene, Planting {
    plant: :fern,
    count: 10,
    level: 101,
    height: 13,
    tone: 0.85,
    nearness: 3,
  })

  land.gatepost(edit scene, :monkey_puzzle)
  land.mountains(edit scene, 68)
  land.plain(edit scene, 72)
  sky.wash(edit scene, :air, 0.35, 0.05)
  sky.sun(edit scene, vec2(40, 26), 9)
  sky.cloud(edit scene, vec2(90, 22), 18)
  World { gizzard: Gizzard(seed, mural.pebble), mural, painter: Painter(scene.fit(0)) }
}

pub fn World.advance(edit self, seconds: F32) {
  @unspent += seconds
  while @unspent >= step_seconds {
    @gizzard.step(step_seconds, 1, @mural.pebble)
    @time += step_seconds
    @painter.grind(edit @mural, step_seconds, @gizzard.contact, @time)
    @unspent -= step_seconds
  }
}
