// The other dinosaurs in a host's own scene. They all stand behind the host, or clear of it, and
// are paler.
import shading { Vec2 }
import ../art/sketch { Sketch }
import ../figures/figure { Figure }
import ../figures/portrait { Sitting }
import ../figures/pose { Placement, Pose, facing_left, facing_right }
import ../figures/species { Species }
import ../scenery/land
import ./setting { Setting }

pub data Player { kind: Species, place: Placement, pose: Pose }

fn sprinting(stride: F32) -> Pose { Pose { stride, run: 1, leap: 0.7, lunge: 0.5 } }

pub fn of(setting: Setting) -> List<Player> {
  like_host = setting.pose()
  match setting {
    :hunt => [
      player(:stegosaurus, facing_right(121, 86, 0.6), Pose {
        run: 1,
        leap: 0.4,
        lunge: -0.3,
        lift: 0.9,
        gape: 1,
        swing: -0.15,
        sway: 2,
      }),
    ]
    :highest_leaves => [player(:stegosaurus, facing_right(109, 88, 0.46), Pose { stoop: 0.9 })]
    :tail_spikes => [
      player(:allosaurus, facing_right(45, 85, 0.68), Pose {
        rear: 0.35,
        lunge: -1,
        lift: 0.5,
        gape: 1.2,
        swing: -0.4,
      }),
    ]
    :guarding => [
      player(:spinosaurus, facing_left(124, 85, 0.6), Pose {
        rear: 0.4,
        lunge: -0.6,
        gape: 1.1,
        swing: 0.2,
      }),
      player(:amargasaurus, facing_right(28, 84, 0.28), Pose { lift: 0.2, gape: 0.8, stride: 0.6 }),
    ]
    :horn_wall => [
      player(:styracosaurus, facing_left(43, 85, 0.64), like_host),
      player(:styracosaurus, facing_left(56, 54, 0.47), like_host),
      player(:styracosaurus, facing_right(102, 52, 0.47), like_host),
      player(:styracosaurus, facing_right(79, 66, 0.25), Pose { lift: 0.5, gape: 0.8 }),
      player(:styracosaurus, facing_left(78, 81, 0.23), Pose { lift: 0.7, gape: 0.8 }),
    ]
    :call => [
      player(:parasaurolophus, facing_left(116, 62, 0.26), like_host),
      player(:parasaurolophus, facing_left(135, 61, 0.23), like_host),
      player(:parasaurolophus, facing_left(149, 62, 0.18), like_host),
    ]
    :race => [
      player(:gallimimus, facing_right(40, 86, 0.56), sprinting(3.14)),
      player(:gallimimus, facing_right(138, 85, 0.44), sprinting(0)),
      player(:gallimimus, facing_right(91, 76, 0.22), sprinting(0.4)),
    ]
    :ambush => [
      player(:triceratops, facing_left(129, 86, 0.58), Pose {
        rear: 0.3,
        lunge: -0.7,
        gape: 1,
        lift: 0.2,
        swing: 0.2,
      }),
    ]
    :locked_horns => [
      player(:triceratops, facing_left(115.5, 86, 0.76), Pose {
        bow: 0.45,
        lunge: 0.8,
        swing: 0.5,
      }),
    ]
    :club => [
      player(:tyrannosaurus, facing_right(48, 85, 0.74), Pose {
        rear: 0.2,
        lunge: -0.4,
        gape: 1.3,
        lift: 0.3,
      }),
    ]
    else => []
  }
}

fn player(kind: Species, place: Placement, pose: Pose) -> Player { Player { kind, place, pose } }

pub fn Player.figure(self) -> Figure { Figure(@kind.anatomy(), @pose) }

pub fn Player.mouth(self) -> Vec2 { @place.point(@figure().mouth) }

// The lower on the wall that it stands, the nearer it is. A small one has no pattern on its hide.
pub fn Player.paint(self, edit scene: Sketch, tone: F32) {
  sitting = Sitting { place: @place, tone, nearness: -0.2 - (sketch.height - @place.at.y) * 0.02 }

  if @place.scale > 0.45 {
    portrait.paint(edit scene, @figure(), sitting)
  } else {
    portrait.block_in(edit scene, @figure(), sitting)
    portrait.eye(edit scene, @figure(), sitting)
  }

  land.footing(edit scene, @place.at, 36 * @place.scale, nearness: sitting.nearness - 0.3)
}
