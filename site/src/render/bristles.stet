// How a mark becomes pixels. Each is a ribbon of triangles along its curve, and the brush's real
// shape is cut out of that.
import shading { Vec2, fract, mix, saturate, vec2 }
import ../rules/mark { Mark }

const segments = 8

// There are two vertices at each joint, and two beyond each end.
pub const vertex_count = 2 * (segments + 3)

// Marks that join overlap by this much, so that no crack shows between them.
const lap: F32 = 0.25

// `along` is measured from the start of the mark, and `across` from its middle.
pub data Spot { at: Vec2, along: F32, across: F32, radius: F32 }

// The ribbon is wider than the mark by `margin`, to leave room for a rough or soft edge.
pub fn corner(mark: Mark, vertex: Size, margin: F32) -> Spot {
  joint = F32(vertex / 2) - 1
  t = saturate(joint / segments)
  (heading, radius) = (mark.heading(t), mark.radius(t))
  is_flat = mark.style.brush == :flat
  beyond = (joint - t * segments) * (margin + (if is_flat { lap } else { radius }))
  across = (F32(vertex % 2) * 2 - 1) * (radius + margin)
  aside = if is_flat { vec2(0, radius + across) } else { heading.perpendicular() * across }
  Spot {
    at: mark.point(t) + heading * beyond + aside,
    along: t * mark.length() + beyond,
    across,
    radius,
  }
}

// How far inside the mark's edge a spot is. It's negative outside.
pub fn depth_inside(mark: Mark, spot: Spot) -> F32 {
  beyond = max(max(-spot.along, spot.along - mark.length()), 0)
  is_joined = if spot.along < 0 { mark.joins_previous } else { mark.joins_next }
  if mark.style.brush == :comb { return min(leaflets(spot), 0.5 - beyond) }
  if is_joined or mark.style.brush == :flat {
    return min(spot.radius - spot.across.abs(), (lap - beyond) * 200)
  }

  spot.radius - vec2(beyond, spot.across).length()
}

// A stalk, with leaflets that lean toward its tip and narrow to points.
fn leaflets(spot: Spot) -> F32 {
  outward = spot.across.abs() / max(spot.radius, 0.01)
  off_center = (fract((spot.along - spot.across.abs() * 0.6) / 0.9) - 0.5).abs()
  leaflet = min(mix(0.44, 0.1, outward * outward) - off_center, spot.radius - spot.across.abs())
  max(leaflet, 0.13 - spot.across.abs())
}
