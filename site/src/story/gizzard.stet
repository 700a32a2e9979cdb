// The stones that tumble in the round window. The window's radius is 1, and y runs down.
import shading { Vec2, direction, sin, vec2 }
import ../chance { Chance }
import ../rules/pebble { Pebble }

// How much of the window's radius a nanometer of the pebble takes up.
pub const magnification: F32 = 1.9e-8

// The stones stay this near the middle, inside the window's rim.
pub const inner_radius: F32 = 0.94

const companion_count = 13

pub data Stone {
  at: Vec2,
  radius: F32,
  velocity: Vec2 = Vec2.zero(),
  angle: F32 = 0,
  spin: F32 = 0,
}

// The first stone is the pebble. `contact` is where it touched something in the last step, if it
// did.
pub type Gizzard {
  stones: List<Stone>,
  pub readonly contact: Vec2? = none,
  pub readonly churn: F32 = 0,
}

pub fn Gizzard.new(seed: Int, pebble: Pebble) -> Gizzard {
  var chance = Chance(seed)
  var stones: List<Stone> = [Stone { at: Vec2.zero(), radius: mean_radius(pebble) }]
  for k in 0..companion_count {
    angle = F32(k) * 0.483
    stones.push(Stone { at: direction(angle) * 0.75, radius: chance.between(0.1, 0.22), angle })
  }

  // The stones are given time to settle before anyone sees them.
  var settled = Gizzard { stones }
  for _ in 0..120 { settled.step(1.0 / 60.0, 0, pebble) }
  settled
}

fn mean_radius(stone: Pebble) -> F32 {
  F32(pebble.radius(pebble.mean_jag, stone.left())) * magnification * 0.94
}

pub fn Gizzard.pebble(self) -> Stone { @stones[0] }

pub fn Gizzard.companions(self) -> [Stone] { @stones[1..] }

// With no vigor, the stones just settle.
pub fn Gizzard.step(edit self, seconds: F32, vigor: F32, worn: Pebble) {
  @churn += seconds * vigor
  @contact = none
  @stones[0].radius = mean_radius(worn)

  // The muscle squeezes in waves, and each one carries the stones up one side.
  squeeze = vigor * (1 + 0.7 * sin(@churn * 2.6))
  for edit stone in @stones { stone.fall(seconds, squeeze) }
  for _ in 0..3 {
    for k in 0..@stones.size {
      for other in k + 1..@stones.size { @collide(k, other) }
      @keep_inside(k, squeeze)
    }
  }
}

fn Stone.fall(edit self, seconds: F32, squeeze: F32) {
  @velocity += (vec2(0, 3.2) + @at.perpendicular() * (squeeze * 2.2) - @velocity * 1.2) * seconds
  @at += @velocity * seconds
  @angle += @spin * seconds
  @spin *= 1 - seconds * 2
}

fn Gizzard.collide(edit self, first: Int, second: Int) {
  (a, b) = (@stones[first], @stones[second])
  overlap = a.radius + b.radius - (b.at - a.at).length()
  if overlap <= 0 { return }

  normal = (b.at - a.at).normalize() else vec2(1, 0)
  closing = max((a.velocity - b.velocity).dot(normal), 0)
  sliding = (b.velocity - a.velocity).dot(normal.perpendicular())
  share = b.radius / (a.radius + b.radius)
  @stones[first].rebound(normal * -share, overlap, closing, sliding)
  @stones[second].rebound(normal * (1 - share), overlap, closing, sliding)
  if first == 0 { @contact = a.at + normal * a.radius }
}

fn Gizzard.keep_inside(edit self, index: Int, squeeze: F32) {
  stone = @stones[index]
  overlap = stone.at.length() + stone.radius - inner_radius
  if overlap <= 0 { return }

  outward = stone.at.normalize_or_zero()
  @stones[index].rebound(outward * -1, overlap, max(stone.velocity.dot(outward), 0), squeeze)
  if index == 0 { @contact = stone.at + outward * stone.radius }
}

fn Stone.rebound(edit self, away: Vec2, overlap: F32, closing: F32, sliding: F32) {
  @at += away * overlap
  @velocity += away * (closing * 1.35)
  @spin += (sliding / @radius - @spin) * 0.06
}
