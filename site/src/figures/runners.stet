// The dinosaurs that go on two legs.
import ./anatomy { Anatomy, Head, Limb, knot, part }

pub fn allosaurus() -> Anatomy {
  Anatomy {
    tail: [knot(-58, 44, 0.2), knot(-48, 37, 1.3), knot(-35, 35, 3), knot(-21, 37, 5.4)],
    hips: knot(-7, 38, 8.6),
    belly: knot(4, 36, 10.5),
    shoulders: knot(15, 38, 7.4),
    neck: [knot(21, 42, 5), knot(23, 49, 4.2), knot(28, 51, 4)],
    head: Head {
      skull: [part(knot(1, 0.4, 4.3), knot(7, 1, 3.6), knot(14, 0, 2.2))],
      jaw: part(knot(1, -2.2, 2.9), knot(7, -4.2, 1.5), knot(13.6, -4.6, 0.9)),
      eye: knot(4, 1.8, 0.9),
      frills: [part(knot(4, 3.6, 2.2), knot(5.2, 5.4, 1.8), knot(6, 7, 0.4))],
      has_fangs: true,
    },
    hind: Limb { kind: :drumstick, top: knot(-5, 35, 7.6) },
    fore: Limb { kind: :arm, top: knot(15, 34, 2.6) },
    tip: 0.55,
    ridge: :scutes,
  }
}

pub fn tyrannosaurus() -> Anatomy {
  Anatomy {
    tail: [knot(-58, 35, 0.2), knot(-48, 38, 1.8), knot(-36, 38, 4), knot(-22, 39, 7)],
    hips: knot(-8, 40, 10.5),
    belly: knot(4, 38, 13.5),
    shoulders: knot(15, 41, 9.6),
    neck: [knot(21, 46, 7), knot(23, 52, 6), knot(27, 54, 5.6)],
    head: Head {
      skull: [part(knot(2, 0.6, 5.9), knot(9, 1, 5), knot(16, 0, 3.6))],
      jaw: part(knot(2, -3.4, 4.2), knot(9, -6.6, 2.3), knot(16.4, -6.8, 1.5)),
      eye: knot(5.6, 2.8, 1),
      has_fangs: true,
    },
    hind: Limb { kind: :drumstick, top: knot(-5, 36, 9.4) },
    fore: Limb { kind: :arm, top: knot(18, 34, 1.7) },
    tip: 0.55,
  }
}

pub fn spinosaurus() -> Anatomy {
  Anatomy {
    tail: [knot(-60, 27, 0.3), knot(-50, 22, 2.8), knot(-37, 24, 4.2), knot(-24, 28, 5.4)],
    hips: knot(-11, 30, 8),
    belly: knot(2, 29, 10),
    shoulders: knot(15, 30, 7),
    neck: [knot(23, 33, 4.4), knot(26, 42, 3.4), knot(32, 44, 3.1)],
    head: Head {
      skull: [part(knot(1, 0, 3.5), knot(7, -0.4, 1.7), knot(18, -1, 1.4))],
      jaw: part(knot(1, -1.8, 2.2), knot(8, -3.6, 0.9), knot(17.4, -4.2, 0.9)),
      eye: knot(2.4, 1.1, 0.8),
      frills: [part(knot(6, 1.4, 1.8), knot(5.6, 3.2, 1.4), knot(4.8, 4.8, 0.3))],
      has_fangs: true,
    },
    hind: Limb { kind: :drumstick, top: knot(-8, 27, 6.8) },
    fore: Limb { kind: :arm, top: knot(15, 26, 2.9) },
    tip: 0.25,
    ridge: :sail,
  }
}

pub fn gallimimus() -> Anatomy {
  Anatomy {
    tail: [knot(-46, 45, 0.4), knot(-37, 40, 1.2), knot(-27, 38, 2.2), knot(-16, 38, 4)],
    hips: knot(-6, 38, 7.4),
    belly: knot(3, 37, 9.4),
    shoulders: knot(13, 39, 5.6),
    neck: [knot(21, 43, 2.6), knot(19, 62, 1.6), knot(25, 64, 1.6)],
    head: Head {
      skull: [part(knot(0.6, 0, 2.4), knot(3.6, 0, 1.6), knot(8.4, -0.8, 0.5))],
      jaw: part(knot(0.6, -1, 1.3), knot(4, -1.4, 0.7), knot(8, -1.4, 0.3)),
      eye: knot(1.3, 0.5, 0.95),
    },
    hind: Limb { kind: :drumstick, top: knot(-3, 35, 5.8) },
    fore: Limb { kind: :arm, top: knot(12, 36, 2.3) },
    tip: 0.5,
    ridge: :plumes,
  }
}
