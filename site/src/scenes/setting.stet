// The kinds of scene, and how the host stands in each.
import shading { vec2 }
import ../art/sketch { Sketch }
import ../figures/anatomy { Anatomy }
import ../figures/figure { Figure }
import ../figures/portrait { Sitting }
import ../figures/pose { Placement, Pose }
import ../scenery/land
import ../scenery/plants { Plant }
import ./lowlands

// `tree` stands at the scene's right edge.
pub table Setting | title: Str             | tree: Plant    | x: F32 | scale: F32 | tone: F32 {
  fern_plain      | "The fern plain"       | :tree_fern     | 84     | 1          | 0.76
  nesting_ground  | "The nesting ground"   | :monkey_puzzle | 78     | 1          | 0.76
  flood           | "A crossing in flood"  | :tree_fern     | 84     | 1          | 0.76
  forest          | "Under the tall trees" | :monkey_puzzle | 84     | 1          | 0.78
  rains           | "Out with the young"   | :tree_fern     | 78     | 1          | 0.76
  first_flowers   | "The first flowers"    | :broadleaf     | 84     | 1          | 0.72
}

pub fn Setting.pose(self) -> Pose {
  match self {
    :fern_plain | :forest | :first_flowers => Pose {}
    :nesting_ground => Pose { stoop: 0.72, sway: 1 }
    :flood => Pose { lift: 0.6, gape: 0.7, sway: 2 }
    :rains => Pose { stoop: 0.3, sway: -1 }
  }
}

pub fn Setting.place(self) -> Placement { Placement { at: vec2(@x, sketch.ground), scale: @scale } }

pub fn Setting.compose(self, edit scene: Sketch, body: Anatomy) {
  (host, sitting) = (Figure(body, @pose()), Sitting { place: @place(), tone: @tone })
  portrait.paint(edit scene, host, sitting)
  land.footing(edit scene, sitting.place.at, 36 * @scale)
  match self {
    :fern_plain => lowlands.fern_plain(edit scene, body)
    :nesting_ground => lowlands.nesting_ground(edit scene, body)
    :flood => lowlands.flood(edit scene, body)
    :forest => lowlands.forest(edit scene, body)
    :rains => lowlands.rains(edit scene, body)
    :first_flowers => lowlands.first_flowers(edit scene, body)
  }

  land.gatepost(edit scene, @tree)
}
