// Who comes to the river in each age, and where each life goes.
import ../figures/species { Species }
import ../rules/strata { Band, SceneId }
import ../scenes/cast
import ../scenes/setting { Setting, own_scene }

// There's no choice at the start or at the end, which belong to the long neck and the child.
pub table passersby(band: Band) -> List<Species> {
  :ochre  => []
  :green  => [:allosaurus, :brachiosaurus, :stegosaurus]
  :red    => [:amargasaurus, :spinosaurus, :iguanodon]
  :blue   => [:styracosaurus, :parasaurolophus, :gallimimus]
  :violet => [:tyrannosaurus, :triceratops, :ankylosaurus]
  :heart  => []
}

// The scenes that any host of an age may come to, in the order that it would.
table travels(band: Band) -> List<Setting> {
  :ochre  => [:fern_plain, :nesting_ground, :flood]
  :green  => [:forest, :falls, :rains]
  :red    => [:dunes, :rivals, :volcano]
  :blue   => [:shore, :snow, :night_lake]
  :violet => [:first_flowers, :nesting_ground, :comet]
  :heart  => []
}

// Which of an age's three scenes a pebble misses. From one seed to the next, each sum moves on by
// one or two, and so never comes round to the same scene. They carry at different times, so that
// 54 pebbles in a row all go different ways. Nobody misses the new star.
fn missed(seed: Int, band: Band) -> Int {
  claim 0 <= result < 3

  match band {
    :red => (seed.floor_mod(3) + seed.floor_div(3).floor_mod(3)) % 3
    :blue => (seed.floor_mod(3) + seed.floor_div(9).floor_mod(3)) % 3
    :violet => seed.floor_mod(2)
    :ochre | :green | :heart => seed.floor_mod(3)
  }
}

// The seed of the pebble that's found after this one.
pub fn next_pebble(seed: Int) -> Int { seed + 1 }

// The four scenes of a life.
pub fn life(seed: Int, band: Band, host: Species) -> List<Setting> {
  parting: Setting = match host.fate {
    :dies => :bones
    :coughs => :cough
  }

  shared = travels(band)
  own = own_scene(host) else return shared + [parting]
  gap = missed(seed, band)
  [shared[if gap == 0 { 1 } else { 0 }], own, shared[if gap == 2 { 1 } else { 2 }], parting]
}

pub fn setting_of(seed: Int, scene: SceneId, host: Species) -> Setting {
  life(seed, strata.band_of(scene), host)[scene % strata.scenes_per_life]
}

// A life has its host's own scene exactly once, never another's, and no scene twice.
pub proof fn a_life_is_its_hosts(seed: Int, band: Band, host: Species, other: Species) {
  require passersby(band).has(host)

  spec scenes = life(seed, band, host)
  claim scenes.size == 4 and own_scene(host) == scenes[1]
  claim every k in 0..4 { other == host or own_scene(other) != scenes[k] }
  claim every later in 0..4 {
    every earlier in 0..later { scenes[earlier] != scenes[later] }
  }
}

// The first and third are two of the age's three, in order, and are the same whoever is chosen.
pub proof fn the_pebble_decides(seed: Int, band: Band, host: Species, other: Species) {
  require passersby(band).has(host) and passersby(band).has(other)

  spec scenes = life(seed, band, host)
  claim any third in 0..3 {
    any first in 0..third {
      scenes[0] == travels(band)[first] and scenes[2] == travels(band)[third]
    }
  }

  claim if band == :violet { scenes[2] == :comet }
  claim scenes[0] == life(seed, band, other)[0] and scenes[2] == life(seed, band, other)[2]
}

pub proof fn another_pebble_goes_another_way(seed: Int, band: Band, host: Species) {
  require passersby(band).has(host) and seed < Int.max_value()

  spec before = life(seed, band, host)
  spec after = life(next_pebble(seed), band, host)
  claim before[0] != after[0] or before[2] != after[2]
}

// Nobody is met in a life who didn't pass the river for it.
pub proof fn no_strangers(seed: Int, band: Band, host: Species) {
  require passersby(band).has(host)
  claim every scene in life(seed, band, host) {
    every player in cast.of(scene) { passersby(band).has(player.kind) }
  }
}
