// The sauropods.
import ./anatomy { Anatomy, Head, Limb, knot, part }

pub fn diplodocus() -> Anatomy {
  Anatomy {
    tail: [knot(-60, 40, 0.15), knot(-56, 28, 0.7), knot(-43, 22, 1.9), knot(-29, 27, 4.2)],
    hips: knot(-14, 31, 9),
    belly: knot(0, 29, 12.5),
    shoulders: knot(13, 30, 8.8),
    neck: [knot(23, 37, 4.6), knot(28, 49, 3.1), knot(31, 63, 2.1), knot(38, 66, 2)],
    head: Head {
      skull: [part(knot(0, 0, 2.4), knot(2.6, 0.8, 2.5), knot(6.4, -0.4, 1.2))],
      jaw: part(knot(0, -1, 1.4), knot(3, -1.6, 1), knot(6, -1.6, 0.6)),
      eye: knot(1.7, 0.9, 0.7),
    },
    hind: Limb { kind: :pillar, top: knot(-11, 28, 6.8) },
    fore: Limb { kind: :pillar, top: knot(11, 26, 5.2) },
    tip: 0.08,
    ridge: :scutes,
  }
}

pub fn brachiosaurus() -> Anatomy {
  Anatomy {
    tail: [knot(-50, 17, 0.2), knot(-43, 13, 1), knot(-34, 16, 2.4), knot(-24, 23, 4.6)],
    hips: knot(-13, 28, 9),
    belly: knot(0, 31, 13),
    shoulders: knot(12, 37, 10),
    neck: [knot(19, 48, 5.4), knot(22, 60, 3.6), knot(24, 73, 2.4), knot(30, 75, 2.1)],
    head: Head {
      skull: [
        part(knot(0, 0, 2.5), knot(3, 0, 2), knot(7, -0.4, 1.2)),
        part(knot(1, 1, 2), knot(2, 2, 2), knot(2.8, 1.9, 1.9)),
      ],
      jaw: part(knot(0, -1.1, 1.5), knot(3, -1.7, 1), knot(6.6, -1.6, 0.6)),
      eye: knot(1.3, 0.9, 0.7),
    },
    hind: Limb { kind: :pillar, top: knot(-11, 26, 6.6) },
    fore: Limb { kind: :pillar, top: knot(11, 32, 5.6) },
    tip: 0.14,
  }
}

pub fn amargasaurus() -> Anatomy {
  Anatomy {
    ..diplodocus(),
    tail: [knot(-60, 22, 0.15), knot(-52, 29, 0.8), knot(-41, 28, 2.1), knot(-28, 28, 4.4)],
    neck: [knot(22, 32, 5), knot(29, 38, 3.6), knot(35, 46, 2.6), knot(41, 48, 2.2)],
    ridge: :neck_spines,
  }
}
