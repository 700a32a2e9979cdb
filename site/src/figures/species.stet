// The animals that may carry the pebble.
import ./anatomy { Anatomy }
import ./long_necks
import ./plant_eaters
import ./runners

// How an animal and the pebble part company.
pub type Fate = dies | coughs

pub table Species | title: Str        | fate: Fate {
  diplodocus      | "Diplodocus"      | :dies
  stegosaurus     | "Stegosaurus"     | :coughs
  allosaurus      | "Allosaurus"      | :coughs
  brachiosaurus   | "Brachiosaurus"   | :dies
  iguanodon       | "Iguanodon"       | :coughs
  spinosaurus     | "Spinosaurus"     | :dies
  amargasaurus    | "Amargasaurus"    | :dies
  parasaurolophus | "Parasaurolophus" | :coughs
  gallimimus      | "Gallimimus"      | :coughs
  styracosaurus   | "Styracosaurus"   | :dies
  triceratops     | "Triceratops"     | :dies
  tyrannosaurus   | "Tyrannosaurus"   | :dies
  ankylosaurus    | "Ankylosaurus"    | :dies
}

pub fn Species.anatomy(self) -> Anatomy {
  match self {
    :diplodocus => long_necks.diplodocus()
    :brachiosaurus => long_necks.brachiosaurus()
    :amargasaurus => long_necks.amargasaurus()
    :stegosaurus => plant_eaters.stegosaurus()
    :iguanodon => plant_eaters.iguanodon()
    :parasaurolophus => plant_eaters.parasaurolophus()
    :styracosaurus => plant_eaters.styracosaurus()
    :triceratops => plant_eaters.triceratops()
    :ankylosaurus => plant_eaters.ankylosaurus()
    :allosaurus => runners.allosaurus()
    :spinosaurus => runners.spinosaurus()
    :gallimimus => runners.gallimimus()
    :tyrannosaurus => runners.tyrannosaurus()
  }
}
