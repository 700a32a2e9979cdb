import ./outlines { discs }

type Tenths = Int where 0 <= it <= 10

data Stance {
  stride: Tenths,
  sway: Tenths,
  stoop: Tenths,
  lift: Tenths,
  crouch: Tenths,
  gape: Tenths,
  run: Tenths,
  leap: Tenths,
  rear: Tenths,
  lunge: Tenths,
  swing: Tenths,
  bow: Tenths,
}

// Each part goes at least as far as the story takes it.
fn Stance.pose(self) -> Pose {
  Pose {
    stride: F32(@stride) * 0.6,
    sway: F32(@sway) * 0.6,
    stoop: F32(@stoop) * 0.1,
    lift: F32(@lift) * 0.1,
    crouch: F32(@crouch) * 0.1,
    gape: F32(@gape) * 0.14,
    run: F32(@run) * 0.1,
    leap: F32(@leap) * 0.1,
    rear: F32(@rear) * 0.1,
    lunge: F32(@lunge) * 0.2 - 1,
    swing: F32(@swing) * 0.2 - 1,
    bow: F32(@bow) * 0.1,
  }
}

test "a shadow has the outline of the finished portrait, in any pose" (
  kind: Species,
  stance: Stance,
) {
  shadow = discs(Host.animal(kind).silhouette(stance.pose()))
  painted = discs(outlines.portrait_of(kind, stance.pose()))
  expect painted.first_where(disc => disc.overhang(shadow) > 1) == none
  expect shadow.first_where(disc => disc.overhang(painted) > 0.01) == none
}

test "a shadow is all in one piece, in any pose" (kind: Species, stance: Stance) {
  expect outlines.is_one_piece(Host.animal(kind).silhouette(stance.pose()))
}
