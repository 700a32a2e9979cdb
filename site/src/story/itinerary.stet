// Who comes to the river in each age, and where each life goes.
import ../figures/species { Species }
import ../rules/strata { Band, SceneId }
import ../scenes/setting { Setting }

// There's no choice at the start or at the end, which belong to the long neck and the child.
pub table passersby(band: Band) -> List<Species> {
  :ochre  => []
  :green  => [:allosaurus, :brachiosaurus, :stegosaurus]
  :red    => [:amargasaurus, :spinosaurus, :iguanodon]
  :blue   => [:styracosaurus, :parasaurolophus, :gallimimus]
  :violet => [:tyrannosaurus, :triceratops, :ankylosaurus]
  :heart  => []
}

table travels(band: Band) -> List<Setting> {
  :ochre  => [:fern_plain, :nesting_ground, :flood]
  :green  => [:forest, :falls, :rains]
  :red    => [:dunes, :rivals, :volcano]
  :blue   => [:shore, :snow, :night_lake]
  :violet => [:first_flowers, :nesting_ground, :comet]
  :heart  => []
}

pub fn setting_of(scene: SceneId, host: Species) -> Setting {
  parting: Setting = match host.fate {
    :dies => :bones
    :coughs => :cough
  }

  travels(strata.band_of(scene)).get(scene % strata.scenes_per_life) else parting
}
