// The host as it's painted in a scene, and the places on it that a landscape may be built around.
import shading { Vec2 }
import ../art/sketch { Sketch }
import ../figures/anatomy { Anatomy }
import ../figures/figure { Figure }
import ../figures/portrait { Sitting }
import ../figures/pose { Placement }
import ../figures/skeleton

// How a host is painted, and whether it has a patch of shade under it. One that's wading shows its
// feet through the water.
pub table Likeness | paint: fn(edit Sketch, Figure, Sitting) | has_shade: Bool {
  portrait         | portrait.paint                          | true
  wading           | portrait.paint                          | false
  skeleton         | skeleton.paint                          | true
}

pub data Sitter { body: Anatomy, figure: Figure, place: Placement }

pub fn Sitter.mouth(self) -> Vec2 { @place.point(@figure.mouth) }

// This is where the hips are at rest, whatever the pose.
pub fn Sitter.hips(self) -> Vec2 { @place.point(@body.hips.xy()) }

pub fn Sitter.tail_tip(self) -> Vec2 { @place.point(@figure.spine[0].from) }

pub fn Sitter.forefoot(self) -> Vec2 {
  @place.point(@figure.near_limbs[@figure.near_limbs.size - 1].to)
}
