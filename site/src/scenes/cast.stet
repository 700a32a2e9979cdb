// The other dinosaurs in a host's own scene. They all stand behind the host, or clear of it, and
// are paler.
import shading { Vec2, vec2 }
import ../art/sketch { Sketch }
import ../figures/figure { Figure }
import ../figures/portrait { Sitting }
import ../figures/pose { Placement, Pose }
import ../figures/species { Species }
import ../scenery/land
import ./setting { Setting }

// A negative scale makes it face left.
pub data Player { kind: Species, at: Vec2, scale: F32, pose: Pose, tone: F32 = 0.55 }

pub fn of(setting: Setting) -> List<Player> {
  match setting {
    :hunt => [
      player(:stegosaurus, 121, 86, 0.6, Pose {
        run: 1,
        leap: 0.4,
        lunge: -0.3,
        lift: 0.9,
        gape: 1,
        swing: -0.15,
        sway: 2,
      }),
    ]
    :highest_leaves => [player(:stegosaurus, 109, 88, 0.46, Pose { stoop: 0.9 })]
    :tail_spikes => [
      player(:allosaurus, 45, 85, 0.68, Pose {
        rear: 0.35,
        lunge: -1,
        lift: 0.5,
        gape: 1.2,
        swing: -0.4,
      }),
    ]
    :guarding => [
      player(:spinosaurus, 124, 85, -0.6, Pose { rear: 0.4, lunge: -0.6, gape: 1.1, swing: 0.2 }),
      player(:amargasaurus, 32, 91, 0.3, Pose { lift: 0.6, gape: 0.8, stride: 0.6 }),
    ]
    else => []
  }
}

fn player(kind: Species, x: F32, y: F32, scale: F32, pose: Pose) -> Player {
  Player { kind, at: vec2(x, y), scale, pose }
}

pub fn Player.figure(self) -> Figure { Figure(@kind.anatomy(), @pose) }

pub fn Player.place(self) -> Placement {
  Placement { at: @at, scale: @scale.abs(), facing: @scale.sign() }
}

// The lower on the wall that it stands, the nearer it is. A small one has no pattern on its hide.
pub fn Player.paint(self, edit scene: Sketch) {
  sitting = Sitting {
    place: @place(),
    tone: @tone,
    nearness: -0.2 - (sketch.height - @at.y) * 0.02,
  }

  if @scale.abs() > 0.45 {
    portrait.paint(edit scene, @figure(), sitting)
  } else {
    portrait.block_in(edit scene, @figure(), sitting)
    portrait.eye(edit scene, @figure(), sitting)
  }

  land.footing(edit scene, @at, 36 * @scale.abs(), nearness: sitting.nearness - 0.3)
}
