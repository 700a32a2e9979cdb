// The other dinosaurs in a host's own scene. They all stand behind the host, or clear of it, and
// are paler.
import shading { Vec2, vec2 }
import ../art/sketch { Sketch }
import ../figures/figure { Figure }
import ../figures/portrait { Sitting }
import ../figures/pose { Placement, Pose }
import ../figures/species { Species }
import ../scenery/land
import ./setting { Setting }

// A negative scale makes it face left.
pub data Player { kind: Species, at: Vec2, scale: F32, pose: Pose }

const braced = Pose { bow: 0.3, lunge: 0.5, swing: -0.55 }
const answering = Pose { rear: 0.3, lift: 0.9, gape: 1.3 }

fn sprinting(stride: F32) -> Pose { Pose { stride, run: 1, leap: 0.7, lunge: 0.5 } }

pub fn of(setting: Setting) -> List<Player> {
  match setting {
    :hunt => [
      player(:stegosaurus, 121, 86, 0.6, Pose {
        run: 1,
        leap: 0.4,
        lunge: -0.3,
        lift: 0.9,
        gape: 1,
        swing: -0.15,
        sway: 2,
      }),
    ]
    :highest_leaves => [player(:stegosaurus, 109, 88, 0.46, Pose { stoop: 0.9 })]
    :tail_spikes => [
      player(:allosaurus, 45, 85, 0.68, Pose {
        rear: 0.35,
        lunge: -1,
        lift: 0.5,
        gape: 1.2,
        swing: -0.4,
      }),
    ]
    :guarding => [
      player(:spinosaurus, 124, 85, -0.6, Pose { rear: 0.4, lunge: -0.6, gape: 1.1, swing: 0.2 }),
      player(:amargasaurus, 28, 84, 0.28, Pose { lift: 0.2, gape: 0.8, stride: 0.6 }),
    ]
    :horn_wall => [
      player(:styracosaurus, 43, 85, -0.64, braced),
      player(:styracosaurus, 56, 54, -0.47, braced),
      player(:styracosaurus, 102, 52, 0.47, braced),
      player(:styracosaurus, 79, 66, 0.25, Pose { lift: 0.5, gape: 0.8 }),
      player(:styracosaurus, 78, 81, -0.23, Pose { lift: 0.7, gape: 0.8 }),
    ]
    :call => [
      player(:parasaurolophus, 116, 62, -0.26, answering),
      player(:parasaurolophus, 135, 61, -0.23, answering),
      player(:parasaurolophus, 149, 62, -0.18, answering),
    ]
    :race => [
      player(:gallimimus, 40, 86, 0.56, sprinting(3.14)),
      player(:gallimimus, 138, 85, 0.44, sprinting(0)),
      player(:gallimimus, 91, 76, 0.22, sprinting(0.4)),
    ]
    :ambush => [
      player(:triceratops, 129, 86, -0.58, Pose {
        rear: 0.3,
        lunge: -0.7,
        gape: 1,
        lift: 0.2,
        swing: 0.2,
      }),
    ]
    :locked_horns => [
      player(:triceratops, 115.5, 86, -0.76, Pose { bow: 0.45, lunge: 0.8, swing: 0.5 }),
    ]
    :club => [
      player(:tyrannosaurus, 48, 85, 0.74, Pose { rear: 0.2, lunge: -0.4, gape: 1.3, lift: 0.3 }),
    ]
    else => []
  }
}

fn player(kind: Species, x: F32, y: F32, scale: F32, pose: Pose) -> Player {
  Player { kind, at: vec2(x, y), scale, pose }
}

pub fn Player.figure(self) -> Figure { Figure(@kind.anatomy(), @pose) }

pub fn Player.place(self) -> Placement {
  Placement { at: @at, scale: @scale.abs(), facing: @scale.sign() }
}

pub fn Player.mouth(self) -> Vec2 { @place().point(@figure().mouth) }

// The lower on the wall that it stands, the nearer it is. A small one has no pattern on its hide.
pub fn Player.paint(self, edit scene: Sketch, tone: F32) {
  sitting = Sitting { place: @place(), tone, nearness: -0.2 - (sketch.height - @at.y) * 0.02 }

  if @scale.abs() > 0.45 {
    portrait.paint(edit scene, @figure(), sitting)
  } else {
    portrait.block_in(edit scene, @figure(), sitting)
    portrait.eye(edit scene, @figure(), sitting)
  }

  land.footing(edit scene, @at, 36 * @scale.abs(), nearness: sitting.nearness - 0.3)
}
