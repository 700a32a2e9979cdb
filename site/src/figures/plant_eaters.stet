// The plated, horned and duck-billed dinosaurs.
import ./anatomy { Anatomy, Head, Limb, knot, part }

pub fn stegosaurus() -> Anatomy {
  Anatomy {
    tail: [knot(-54, 32, 0.7), knot(-46, 28, 1.6), knot(-36, 28, 3), knot(-25, 31, 5.5)],
    hips: knot(-11, 33, 12),
    belly: knot(2, 30, 14),
    shoulders: knot(15, 24, 9),
    neck: [knot(23, 19, 4.6), knot(29, 19, 3), knot(33, 20, 2.5)],
    head: Head {
      skull: [part(knot(0, 0, 2.7), knot(3.5, 0.4, 2.5), knot(8, -0.8, 1.1))],
      jaw: part(knot(0, -1.2, 1.6), knot(4, -1.9, 1.1), knot(7.4, -1.9, 0.5)),
      eye: knot(2.2, 0.8, 0.75),
    },
    hind: Limb { kind: :pillar, top: knot(-9, 29, 7.2) },
    fore: Limb { kind: :pillar, top: knot(14, 20, 4.8) },
    tip: 0.1,
    ridge: :plates,
  }
}

pub fn ankylosaurus() -> Anatomy {
  Anatomy {
    tail: [knot(-54, 30, 1.1), knot(-46, 23, 1.5), knot(-36, 20, 2.8), knot(-26, 21, 5.5)],
    hips: knot(-14, 23, 11),
    belly: knot(1, 23, 13.5),
    shoulders: knot(16, 21, 10),
    neck: [knot(24, 19, 5.6), knot(30, 20, 4.2)],
    head: Head {
      skull: [part(knot(1, 0, 4.6), knot(5, 0.2, 4.2), knot(9.5, -1.2, 2.4))],
      jaw: part(knot(1, -2.4, 2.4), knot(5, -3.6, 1.8), knot(9.6, -3.6, 0.9)),
      eye: knot(4.8, 1, 0.85),
      horns: [
        part(knot(1, 3.4, 1.7), knot(-0.6, 5, 1), knot(-2.6, 6.2, 0.2)),
        part(knot(1, -2.4, 1.6), knot(-0.4, -4, 1), knot(-2, -5.4, 0.2)),
      ],
    },
    hind: Limb { kind: :pillar, top: knot(-12, 18, 6.6) },
    fore: Limb { kind: :pillar, top: knot(14, 16, 5.2) },
    tip: 0.08,
    ridge: :armor,
  }
}

pub fn triceratops() -> Anatomy {
  Anatomy {
    tail: [knot(-52, 17, 0.2), knot(-44, 16, 1.4), knot(-35, 21, 3), knot(-26, 27, 6)],
    hips: knot(-14, 31, 12),
    belly: knot(-1, 29, 14.5),
    shoulders: knot(12, 27, 10.5),
    neck: [knot(19, 27, 7), knot(25, 29, 5.5)],
    head: Head {
      skull: [
        part(knot(2, 0, 6.4), knot(8, -0.4, 5.4), knot(14, -2.6, 2.9)),
        part(knot(14, -2.4, 2.8), knot(17.4, -3, 1.6), knot(17.4, -7, 0.2)),
      ],
      jaw: part(knot(2, -3.6, 3.4), knot(9, -6.6, 2), knot(15, -6.8, 0.7)),
      eye: knot(6, 1.4, 1),
      horns: [
        part(knot(6, 4.4, 1.7), knot(12, 10, 1.2), knot(21, 11.5, 0.2)),
        part(knot(3.6, 5, 1.5), knot(8, 12, 1.1), knot(16, 15, 0.2)),
        part(knot(13.5, 0.2, 1.6), knot(15, 2.4, 1), knot(16, 5, 0.2)),
      ],
      frills: [part(knot(1, 1, 5), knot(-1.5, 5, 8), knot(-4.5, 9.5, 8.4))],
    },
    hind: Limb { kind: :pillar, top: knot(-12, 27, 7.6) },
    fore: Limb { kind: :pillar, top: knot(11, 22, 5.8) },
    tip: 0.13,
  }
}

pub fn styracosaurus() -> Anatomy {
  cousin = triceratops()
  head = Head {
    ..cousin.head,
    horns: [
      part(knot(12, 1, 2), knot(14.4, 7, 1.3), knot(14, 15, 0.2)),
      part(knot(-1, 14, 1.4), knot(0, 20, 1), knot(-2, 26, 0.2)),
      part(knot(-4.6, 14.4, 1.4), knot(-7, 20, 1), knot(-12, 25, 0.2)),
      part(knot(-7.4, 12, 1.4), knot(-12, 16, 1), knot(-18, 18, 0.2)),
      part(knot(-8, 8.4, 1.3), knot(-12, 9.6, 0.9), knot(-16, 9, 0.2)),
    ],
    frills: [part(knot(1, 1, 5), knot(-1, 5, 6.4), knot(-3.2, 9.6, 5.6))],
  }

  Anatomy { ..cousin, head }
}

pub fn iguanodon() -> Anatomy {
  Anatomy {
    tail: [knot(-58, 29, 0.2), knot(-48, 29, 1.8), knot(-37, 32, 3.8), knot(-25, 35, 6.4)],
    hips: knot(-11, 36, 10.5),
    belly: knot(2, 33, 12.5),
    shoulders: knot(15, 31, 8),
    neck: [knot(23, 33, 4.8), knot(26, 42, 3.6), knot(31, 45, 3.3)],
    head: Head {
      skull: [part(knot(0.5, 0, 3.9), knot(5, 0.4, 3.4), knot(11, -1.6, 2.1))],
      jaw: part(knot(0.5, -2, 2.4), knot(5, -3.4, 1.6), knot(11, -3.8, 0.8)),
      eye: knot(2.6, 1.3, 0.9),
    },
    hind: Limb { kind: :drumstick, top: knot(-9, 32, 8.4) },
    fore: Limb { kind: :pillar, top: knot(14, 27, 3.9), has_thumb_spike: true },
    tip: 0.3,
    ridge: :scutes,
  }
}

pub fn parasaurolophus() -> Anatomy {
  head = Head {
    skull: [part(knot(0.5, 0, 3.6), knot(4.5, -0.6, 2.6), knot(11, -2, 1.3))],
    jaw: part(knot(0.5, -1.8, 2.2), knot(5, -3.2, 1.3), knot(10.8, -3.4, 0.7)),
    eye: knot(2, 0.8, 0.9),
    frills: [part(knot(6, 0.4, 1.4), knot(-2, 9, 2.2), knot(-13, 9.5, 1.9))],
  }

  Anatomy {
    ..iguanodon(),
    neck: [knot(24, 32, 4.8), knot(26, 46, 3.3), knot(31, 50, 3)],
    head,
    fore: Limb { ..iguanodon().fore, has_thumb_spike: false },
    ridge: :smooth,
  }
}
