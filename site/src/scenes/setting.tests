import ../figures/outlines { unstyled }
import ../figures/species { Species }
import ../rules/mark { Mark }
import ../rules/strata { SceneId }
import ../story/itinerary
import ./sketches { fitted }

// A host's own scene is made for it alone, and any other will take any animal.
fn possible_hosts(setting: Setting) -> List<Species> {
  owners = Species.all.filter(kind => own_scene(kind) == setting)
  if owners.is_empty() { Species.all } else { owners }
}

fn host_like(kind: Species, setting: Setting) -> Species {
  if possible_hosts(setting).has(kind) { kind } else { possible_hosts(setting)[0] }
}

fn is_paid_for(setting: Setting, kind: Species, seed: Int, number: SceneId) -> Bool {
  sketches.of_setting(setting, kind, seed, number).is_affordable(number)
}

test "the pebble can pay for every scene, whichever animal is in it" {
  setting = each(Setting.all)
  for kind in possible_hosts(setting) { expect is_paid_for(setting, kind, Int(kind), 0) }
}

test "the host's whole body, head and legs are among a scene's first thirty strokes" {
  setting = each(Setting.all)
  for kind in possible_hosts(setting) {
    first = first_strokes(setting, kind, 30).map(unstyled)
    host = Figure(kind.anatomy(), setting.pose())
    for mark in setting.place().marks(host.spine + host.head + host.near_limbs + host.far_limbs) {
      expect first.has(unstyled(mark))
    }
  }
}

// What a viewer knows a species by, with the most telling part first.
pub fn telling_parts(kind: Species, host: Figure) -> List<Mark> {
  match kind {
    :diplodocus | :brachiosaurus => host.spine
    :tyrannosaurus | :iguanodon => host.head + host.near_limbs + host.thumbs + host.horns
    :allosaurus | :parasaurolophus => host.frills
    :triceratops | :styracosaurus => host.frills + host.horns
    :stegosaurus => host.crests + host.horns
    :spinosaurus => host.crests + host.frills
    :amargasaurus | :gallimimus | :ankylosaurus => host.crests
  }
}

fn first_strokes(setting: Setting, kind: Species, count: Size) -> List<Mark> {
  fitted(sketches.of_setting(setting, kind, 1, 0), 0)[..count]
}

test "the part that tells a species is begun within thirty strokes, and whole within forty" {
  setting = each(Setting.all)
  for kind in possible_hosts(setting) {
    first = first_strokes(setting, kind, 40).map(unstyled)
    parts = setting.place().marks(telling_parts(kind, Figure(kind.anatomy(), setting.pose())))
    expect first[..30].has(unstyled(parts[0]))
    expect parts.all(part => first.has(unstyled(part)))
  }
}

test "after forty strokes, the host lacks only the fine parts of its finished portrait" {
  setting = each(Setting.all)
  for kind in possible_hosts(setting) {
    finished = outlines.portrait_of(kind, setting.pose())
    expect outlines.first_lost(finished, first_strokes(setting, kind, 40), setting.place()) == none
  }
}

type AnimalScene = Int where 0 <= it < strata.last_scene

test "no seed plans more than any layer can pay for, wherever a scene is put" (
  setting: Setting,
  kind: Species,
  seed: Int,
  number: AnimalScene,
) {
  expect is_paid_for(setting, host_like(kind, setting), seed, number)
}

test "every scene that a story can come to is paid for, whatever the seed" (seed: Int) {
  for number in 0..strata.last_scene {
    hosts: List<Species> = if number < strata.scenes_per_life {
      [:diplodocus]
    } else {
      itinerary.passersby(strata.band_of(number))
    }

    for kind in hosts {
      expect is_paid_for(itinerary.setting_of(seed, number, kind), kind, seed, number)
    }
  }
}

test "every speck becomes a stroke on the wall, in any scene" (kind: Species, seed: Int) {
  set_time_limit(10m)
  for setting in Setting.all {
    scene = sketches.of_setting(setting, host_like(kind, setting), seed, 0)
    expect outlines.off_the_wall(fitted(scene, 0)) == []
  }
}
