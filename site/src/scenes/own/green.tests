import ../../figures/outlines { Disc, discs }
import ../sketches

fn canyon(seed: Int) -> List<Mark> {
  sketches.fitted(sketches.of_setting(:tail_spikes, :stegosaurus, seed, 5), 5)
}

fn is_of_arch(mark: Mark) -> Bool { -6.3 < mark.style.nearness < -5.7 }

// It changes if any stroke but the arch's moves, or takes another turn.
fn checksum(marks: [Mark]) -> Int {
  List
    .filled_by(marks.size, k => {
      mark = marks[k]
      sum = (mark.from + mark.via + mark.to).dot(vec2(3, 5)) + mark.radii.y + mark.style.tone * 20
      if is_of_arch(mark) { 0 } else { (k + 1) * sum.to_int_clamped() }
    })
    .sum()
}

// The sums are a record of the canyon as it's meant to stay. If a change to the arch alters one,
// the arch no longer has the same share of random numbers, or as many marks in each coat.
test "whatever shape the arch has, the rest of the canyon and its two animals keep their strokes" {
  expect [1, 2, 3].map(seed => checksum(canyon(seed))) == [540_445_548, 541_006_278, 535_836_115]
}

test "the arch is one mass, and all that grows on it stands upright on its top" (seed: Int) {
  marks = canyon(seed).filter(is_of_arch)
  rock = marks.filter(mark => mark.style.brush == :round)
  firs = marks.filter(mark => mark.style.brush == :comb)
  expect outlines.is_one_piece(rock) and firs.size > 0

  // A fir is drawn from its tip to its root.
  for fir in firs {
    expect (Disc { at: fir.to, radius: 0.5 }).touches(discs(rock))
    expect 0 < fir.from.y < fir.to.y - 5
    expect not (Disc { at: fir.point(0.7), radius: 0 }).touches(discs(rock))
  }
}
