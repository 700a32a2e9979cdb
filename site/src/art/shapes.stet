// Ways to make marks. A knot is a Vec3 that holds a place and the brush's radius there.
import shading { Vec2, Vec3, vec2, vec3 }
import ../rules/mark { Mark, Style }

pub fn curve(from: Vec2, via: Vec2, to: Vec2, radii: Vec3, style: Style) -> Mark {
  Mark { from, via, to, radii, style }
}

pub fn line(from: Vec2, to: Vec2, first_radius: F32, last_radius: F32, style: Style) -> Mark {
  radii = vec3(first_radius, (first_radius + last_radius) / 2, last_radius)
  curve(from, from.mix(to, 0.5), to, radii, style)
}

// A stroke that's pointed at both ends, like a leaf. `bow` bends it to its left.
pub fn sweep(from: Vec2, to: Vec2, bow: F32, radius: F32, style: Style) -> Mark {
  via = from.mix(to, 0.5) - (to - from).perpendicular() * bow
  curve(from, via, to, vec3(0.1, 1.9, 0.1) * radius, style)
}

pub fn dab(at: Vec2, radius: F32, style: Style) -> Mark {
  line(at, at + vec2(radius * 0.02, 0), radius, radius, style)
}

pub fn through(from: Vec3, via: Vec3, to: Vec3, style: Style) -> Mark {
  curve(from.xy(), via.xy(), to.xy(), vec3(from.z, via.z, to.z), style)
}

// One smooth line that starts at the first knot, passes near the others and ends at the last.
pub fn chain(knots: [Vec3], style: Style) -> List<Mark> {
  List.filled_by(knots.size - 2, k => {
    (joins_previous, joins_next) = (k > 0, k + 3 < knots.size)
    from = knots[k].mix(knots[k + 1], if joins_previous { 0.5 } else { 0 })
    to = knots[k + 2].mix(knots[k + 1], if joins_next { 0.5 } else { 0 })
    Mark { ..through(from, knots[k + 1], to, style), joins_previous, joins_next }
  })
}
