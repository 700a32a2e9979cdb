// How a figure holds itself, and where it stands.
import shading { Vec2, direction, vec2 }
import ../rules/mark { Mark, Style }

// `stride` is an angle that goes round once for every two steps, and `sway` one that moves the
// tail. The others run from 0 to 1, except that `lunge` and `swing` go down to -1.
pub data Pose {
  stride: F32 = 0,
  sway: F32 = 0,
  stoop: F32 = 0,
  lift: F32 = 0,
  crouch: F32 = 0,
  gape: F32 = 0,
  run: F32 = 0,    // The legs stretch out, and the trailing feet kick up.
  leap: F32 = 0,   // Every foot leaves the ground.
  rear: F32 = 0,   // The body rises on its hind legs, and the forelegs reach out.
  lunge: F32 = 0,  // The body and neck are thrown ahead of the feet, or shrink back behind them.
  swing: F32 = 0,  // The tail lashes up, or down.
  bow: F32 = 0,    // The neck arches, and the nose tucks in.
}

pub Pose is vector

// `facing` is 1 for right and -1 for left. A shadow passes through 0 as it turns round.
pub data Placement { at: Vec2, scale: F32 = 1, facing: F32 = 1, angle: F32 = 0 }

pub fn facing_right(x: F32, y: F32, scale: F32) -> Placement { Placement { at: vec2(x, y), scale } }

pub fn facing_left(x: F32, y: F32, scale: F32) -> Placement {
  Placement { at: vec2(x, y), scale, facing: -1 }
}

pub fn Placement.point(self, local: Vec2) -> Vec2 {
  @at + local.rotate(direction(@angle)) * vec2(@facing, 1) * @scale
}

pub fn Placement.mark(self, local: Mark) -> Mark {
  Mark {
    ..local,
    from: @point(local.from),
    via: @point(local.via),
    to: @point(local.to),
    radii: local.radii * @scale,
    style: Style { ..local.style, shade: local.style.shade * @facing },
  }
}

pub fn Placement.marks(self, locals: [Mark]) -> List<Mark> { locals.map(local => @mark(local)) }
