// Helpers for the tests that need a scene's plan, or the hosts of a whole mural.
import ../art/sketch { Sketch }
import ../figures/species { Species }
import ../rules/mark { Mark }
import ../rules/strata { SceneId }
import ../story/itinerary
import ./setting { Setting }
import ./today

// The first, second or third of the three that pass the river.
pub type Pick = Int where 0 <= it < 3

// The five hosts of a mural, given the pick at each of its four choices.
pub fn hosts_picked(picks: [Pick; 4]) -> List<Species> {
  chosen = List.filled_by(4, k => itinerary.passersby(strata.band_of(4 + k * 4))[picks[k]])
  [Species.diplodocus][..] + chosen
}

pub fn of_setting(setting: Setting, host: Species, seed: Int, number: SceneId) -> Sketch {
  var scene = Sketch(seed, number)
  setting.compose(edit scene, host.anatomy())
  scene
}

pub fn of_today(carriers: [Species], seed: Int) -> Sketch {
  var scene = Sketch(seed, strata.last_scene)
  today.compose(edit scene, carriers)
  scene
}

// Any scene of the mural that has these five hosts.
pub fn in_mural(hosts: [Species], seed: Int, number: SceneId) -> Sketch {
  host = hosts.get(number / 4) else return of_today(hosts, seed)
  of_setting(itinerary.setting_of(seed, number, host), host, seed, number)
}

// The marks that a plan comes to, in the order that they're painted.
pub fn fitted(take scene: Sketch, number: SceneId) -> List<Mark> { scene.fit(number) }
