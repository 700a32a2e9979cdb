// The kinds of scene, and how the host stands in each.
import ../art/sketch { Sketch }
import ../figures/anatomy { Anatomy }
import ../figures/figure { Figure }
import ../figures/portrait { Sitting }
import ../figures/pose { Placement, Pose, facing_right }
import ../figures/species { Species }
import ../scenery/land
import ../scenery/plants { Plant }
import ./cast
import ./far_places
import ./lowlands
import ./nights
import ./own/blue
import ./own/green
import ./own/red
import ./own/violet
import ./partings
import ./sitter { Likeness, Sitter }

// `tree` stands at the scene's right edge.
pub table Setting | title: Str | tree: Plant | x: F32 | scale: F32 | tone: F32
    | likeness: Likeness {
  fern_plain     | "The fern plain"        | :tree_fern     | 84  | 1    | 0.76 | :portrait
  nesting_ground | "The nesting ground"    | :monkey_puzzle | 78  | 1    | 0.76 | :portrait
  flood          | "A crossing in flood"   | :tree_fern     | 84  | 1    | 0.76 | :portrait
  forest         | "Under the tall trees"  | :monkey_puzzle | 84  | 1    | 0.78 | :portrait
  rains          | "Out with the young"    | :tree_fern     | 78  | 1    | 0.76 | :portrait
  first_flowers  | "The first flowers"     | :broadleaf     | 84  | 1    | 0.72 | :portrait
  falls          | "A drink at the falls"  | :tree_fern     | 70  | 0.9  | 0.8  | :portrait
  dunes          | "The long dry march"    | :monkey_puzzle | 108 | 0.72 | 0.8  | :portrait
  rivals         | "A rival"               | :tree_fern     | 48  | 0.72 | 0.72 | :portrait
  volcano        | "The mountain wakes"    | :monkey_puzzle | 102 | 0.85 | 0.8  | :portrait
  shore          | "The inland sea"        | :tree_fern     | 90  | 0.95 | 0.74 | :portrait
  snow           | "A winter in the north" | :monkey_puzzle | 96  | 0.85 | 0.72 | :portrait
  night_lake     | "The lake by moonlight" | :broadleaf     | 72  | 0.9  | 0.24 | :portrait
  comet          | "A new star"            | :monkey_puzzle | 68  | 0.85 | 0.26 | :portrait
  bones          | "Under the silt"        | :tree_fern     | 80  | 1    | 0.9  | :skeleton
  cough          | "A cough by the river"  | :tree_fern     | 80  | 1    | 0.76 | :portrait
  hunt           | "The hunt"              | :tree_fern     | 57  | 0.8  | 0.86 | :portrait
  highest_leaves | "The highest leaves"    | :tree_fern     | 66  | 0.94 | 0.86 | :portrait
  tail_spikes    | "A tail full of spikes" | :monkey_puzzle | 108 | 0.85 | 0.86 | :portrait
  guarding       | "Guarding the calf"     | :monkey_puzzle | 63  | 0.8  | 0.86 | :portrait
  fishing        | "Fishing"               | :tree_fern     | 74  | 1    | 0.82 | :wading
  two_legs       | "Up on two legs"        | :tree_fern     | 68  | 1    | 0.8  | :portrait
  horn_wall      | "A wall of horns"       | :monkey_puzzle | 114 | 0.76 | 0.8  | :portrait
  call           | "The call"              | :monkey_puzzle | 56  | 0.84 | 0.8  | :portrait
  race           | "The race"              | :monkey_puzzle | 96  | 0.95 | 0.8  | :portrait
  ambush         | "The ambush"            | :monkey_puzzle | 59  | 0.86 | 0.86 | :portrait
  locked_horns   | "Locked horns"          | :monkey_puzzle | 54  | 0.8  | 0.82 | :portrait
  club           | "The club"              | :monkey_puzzle | 105 | 0.9  | 0.82 | :portrait
}

// The scene that belongs to one species alone.
pub table own_scene(kind: Species) -> Setting? {
  :allosaurus      => :hunt
  :brachiosaurus   => :highest_leaves
  :stegosaurus     => :tail_spikes
  :amargasaurus    => :guarding
  :spinosaurus     => :fishing
  :iguanodon       => :two_legs
  :styracosaurus   => :horn_wall
  :parasaurolophus => :call
  :gallimimus      => :race
  :tyrannosaurus   => :ambush
  :triceratops     => :locked_horns
  :ankylosaurus    => :club
  :diplodocus      => none
}

pub fn Setting.pose(self) -> Pose {
  match self {
    :fern_plain | :forest | :first_flowers => Pose {}
    :nesting_ground => Pose { stoop: 0.72, sway: 1 }
    :flood => Pose { lift: 0.6, gape: 0.7, sway: 2 }
    :falls | :night_lake => Pose { stoop: 0.96 }
    :dunes | :snow => Pose { stoop: 0.18, sway: 3 }
    :rivals | :volcano => Pose { lift: 0.8, gape: 1, sway: 1 }
    :shore | :comet => Pose { lift: 0.7, sway: -2 }
    :bones => Pose { crouch: 0.8, stoop: 0.8, gape: 0.5 }
    :cough => Pose { stoop: 0.25, gape: 1.4, sway: 2 }
    :rains => Pose { stoop: 0.3, sway: -1 }
    :hunt => Pose { run: 1, lunge: 0.3, gape: 1.3 }
    :highest_leaves => Pose { lift: 0.5, gape: 0.7, sway: 1 }
    :tail_spikes => Pose { swing: 0.5, lunge: 0.5, gape: 1, lift: 0.4 }
    :guarding => Pose { bow: 1, lunge: 0.4, swing: 0.3 }
    :fishing => Pose { lift: 0.35, gape: 0.15, sway: 2 }
    :two_legs => Pose { rear: 1, lift: 0.2, gape: 0.7 }
    :horn_wall => Pose { bow: 0.3, lunge: 0.5, swing: -0.55 }
    :call => Pose { rear: 0.3, lift: 0.9, gape: 1.3 }
    :race => Pose { run: 1, leap: 0.6, lunge: 0.3, gape: 0.6 }
    :ambush => Pose { run: 1, leap: 0.3, lunge: 0.5, gape: 1.4, lift: 0.2 }
    :locked_horns => Pose { bow: 0.5, lunge: 1, swing: 0.4 }
    :club => Pose { swing: -0.62, lunge: 0.5, gape: 0.8, lift: 0.3 }
  }
}

pub fn Setting.place(self) -> Placement { facing_right(@x, sketch.ground, @scale) }

// The order matters, since the marks of a coat are painted in the order that they're planned.
pub fn Setting.compose(self, edit scene: Sketch, body: Anatomy) {
  // Any dinosaur that isn't in the cast has the host's own body.
  claim never uses Species.anatomy except [cast.Player.figure]

  host = Sitter { body, figure: Figure(body, @pose()), place: @place() }
  @likeness.paint(edit scene, host.figure, Sitting { place: host.place, tone: @tone })
  for player in cast.of(self) { player.paint(edit scene, @tone - 0.32) }
  if @likeness.has_shade { land.footing(edit scene, host.place.at, 36 * @scale) }
  @paint_landscape(edit scene, host)
  land.gatepost(edit scene, @tree)
}

fn Setting.paint_landscape(self, edit scene: Sketch, host: Sitter) {
  match self {
    :fern_plain => lowlands.fern_plain(edit scene, host.body)
    :nesting_ground => lowlands.nesting_ground(edit scene, host.body)
    :flood => lowlands.flood(edit scene, host.body)
    :forest => lowlands.forest(edit scene, host.body)
    :rains => lowlands.rains(edit scene, host.body)
    :first_flowers => lowlands.first_flowers(edit scene, host.body)
    :falls => far_places.falls(edit scene)
    :dunes => far_places.dunes(edit scene, host.body)
    :rivals => far_places.rivals(edit scene, host.body)
    :volcano => far_places.volcano(edit scene, host.body)
    :shore => far_places.shore(edit scene)
    :snow => far_places.snow(edit scene, host.body)
    :night_lake => nights.lake(edit scene)
    :comet => nights.comet(edit scene, host.body)
    :bones => partings.burial(edit scene)
    :cough => partings.cough(edit scene, host.mouth())
    :hunt => green.hunt(edit scene)
    :highest_leaves => green.highest_leaves(edit scene, host.mouth())
    :tail_spikes => green.tail_spikes(edit scene, host.hips(), host.tail_tip())
    :guarding => red.guarding(edit scene)
    :fishing => red.fishing(edit scene, host.mouth())
    :two_legs => red.two_legs(edit scene, host.forefoot())
    :horn_wall => blue.horn_wall(edit scene)
    :call => blue.call(edit scene, host.mouth(), cast.of(self).map(cast.Player.mouth))
    :race => blue.race(edit scene)
    :ambush => violet.ambush(edit scene)
    :locked_horns => violet.locked_horns(edit scene)
    :club => violet.club(edit scene, host.hips(), host.tail_tip())
  }
}
