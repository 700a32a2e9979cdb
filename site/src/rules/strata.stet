// What the pebble is made of. It has a broad band for each life, and each band has fine veins of
// two other minerals, as an agate does. All of this is laid down before the story starts.

pub const scenes_per_life = 4
pub const grains_per_scene = 800

// There are five lives, and then one scene for the child.
pub const last_scene = 5 * scenes_per_life

pub type SceneId = Int where 0 <= it <= last_scene

// The colors show how a mineral looks on plaster, as a thin wash, at full strength, and laid thick.
pub table Pigment | thin: u32 | full: u32 | thick: u32 {
  ochre           | 0xfcecbc  | 0xdc9426  | 0x4c1606
  sienna          | 0xfbe9d2  | 0xe89a5c  | 0x7c3416
  cinnabar        | 0xfad2b8  | 0xdc4426  | 0x6e140c
  malachite       | 0xdfedc6  | 0x449a66  | 0x092a26
  turquoise       | 0xe2f2e8  | 0x56b8b8  | 0x0c4458
  orpiment        | 0xfff6cc  | 0xf8c62c  | 0xb8640c
  hematite        | 0xf8d8c2  | 0xbc4630  | 0x340b10
  realgar         | 0xfde8c8  | 0xf29446  | 0x962e14
  azurite         | 0xd8e6f2  | 0x3468b8  | 0x0a123a
  purpurite       | 0xead8ea  | 0x7e568e  | 0x1e0c30
  rhodonite       | 0xfce8da  | 0xde8a90  | 0x701e4c
}

pub table Band | main: Pigment | air: Pigment | accent: Pigment {
  ochre        | :ochre        | :sienna      | :cinnabar
  green        | :malachite    | :turquoise   | :orpiment
  red          | :hematite     | :realgar     | :orpiment
  blue         | :azurite      | :turquoise   | :realgar
  violet       | :purpurite    | :rhodonite   | :orpiment
  heart        | :hematite     | :turquoise   | :orpiment
}

pub table band_of(scene: SceneId) -> Band {
  0..=3   => :ochre
  4..=7   => :green
  8..=11  => :red
  12..=15 => :blue
  16..=19 => :violet
  else    => :heart
}

pub data Layer { pigment: Pigment, grains: Size }

// The layers that pay for one scene, from the outside in.
pub fn layers(scene: SceneId) -> List<Layer> {
  claim result.sum(ring => ring.grains) == grains_per_scene

  band = band_of(scene)
  veins: List<Layer> = [layer(band.air, 130), layer(band.accent, 70)]
  if band != :heart { return [layer(band.main, 600)] + veins }

  // The rings crowd together near the middle, so the last scene has the most colors.
  [layer(band.main, 40), layer(:ochre, 110), layer(:malachite, 450)] + veins
}

fn layer(pigment: Pigment, grains: Size) -> Layer { Layer { pigment, grains } }

// Every grain that can be worn off, from the outside in.
pub fn grains() -> List<Pigment> {
  claim result.size == (last_scene + 1) * grains_per_scene

  var all = List<Pigment>()
  for scene in 0..=last_scene {
    invariant all.size == scene * grains_per_scene

    for ring in layers(scene) { all.grow_by(ring.grains, ring.pigment) }
  }

  all
}
