// Plants. Each function gives the marks of one plant, which can be painted or can cast a shadow.
import shading { Vec2, direction, mix, vec2, vec3 }
import ../art/shapes { curve }
import ../chance { Chance }
import ../rules/mark { Mark, Style }

pub type Plant = fern | tree_fern | conifer | monkey_puzzle | horsetail | broadleaf

pub fn marks(
  plant: Plant,
  edit chance: Chance,
  root: Vec2,
  height: F32,
  style: Style,
) -> List<Mark> {
  match plant {
    :fern => fronds(edit chance, root, height, 5, 1, style)
    :tree_fern => tree_fern(edit chance, root, height, style)
    :conifer => conifer(edit chance, root, height, style)
    :monkey_puzzle => monkey_puzzle(edit chance, root, height, style)
    :horsetail => horsetail(edit chance, root, height, style)
    :broadleaf => broadleaf(edit chance, root, height, style)
  }
}

// A fan that reaches `spread` radians to each side of upright, and droops at the tips.
fn fronds(
  edit chance: Chance,
  root: Vec2,
  length: F32,
  count: Size,
  spread: F32,
  style: Style,
) -> List<Mark> {
  List.filled_by(count, k => {
    lean = mix(-spread, spread, F32(k) / F32(count - 1)) + chance.within(0.15)
    reach = length * chance.between(0.8, 1.1)
    via = root + upright(lean * 0.55) * (reach * 0.72)
    leaf = Style { ..style, brush: :comb, tone: style.tone * chance.between(0.9, 1.1) }
    curve(root, via, root + upright(lean * 1.1) * reach, vec3(0.02, 0.21, 0.01) * reach, leaf)
  })
}

fn upright(lean: F32) -> Vec2 { vec2(0, -1).rotate(direction(lean)) }

fn trunk(edit chance: Chance, root: Vec2, height: F32, bend: F32, style: Style) -> Mark {
  via = root + vec2(chance.within(bend), -0.5) * height
  top = root + vec2(chance.within(bend), -1) * height
  curve(root, via, top, vec3(0.032, 0.018, 0.012) * height, Style { ..style, shade: -0.08 })
}

fn tree_fern(edit chance: Chance, root: Vec2, height: F32, style: Style) -> List<Mark> {
  stem = trunk(edit chance, root, height * 0.8, 0.1, style)
  [stem]
    + fronds(edit chance, stem.to, 3 + height * 0.22, if height > 30 { 10 } else { 6 }, 1.75, style)
}

// From far away, a conifer is one stroke of the comb, drawn downward so that its boughs hang.
fn conifer(edit chance: Chance, root: Vec2, height: F32, style: Style) -> List<Mark> {
  top = root + vec2(chance.within(0.03), -1) * height
  [shapes.line(top, root, 0.1, height * 0.16, Style { ..style, brush: :comb })]
}

fn monkey_puzzle(edit chance: Chance, root: Vec2, height: F32, style: Style) -> List<Mark> {
  stem = trunk(edit chance, root, height, 0.03, style)
  boughs = List.filled_by(if height > 40 { 12 } else { 6 }, k => {
    (tier, side) = (F32(k / 2), F32(k % 2 * 2 - 1))
    fork = stem.point(1 - tier * 0.055)
    reach =
      (3 + height * 0.15) * (0.5 + min(tier, 5.5 - tier * 0.8) * 0.2) * chance.between(0.85, 1.1)
    (via, tip) = (fork + vec2(side * 0.7, 0.2) * reach, fork + vec2(side, -0.25) * reach)
    curve(fork, via, tip, vec3(0.02, 0.16, 0.07) * reach, Style { ..style, brush: :comb })
  })

  [stem] + boughs
}

fn horsetail(edit chance: Chance, root: Vec2, height: F32, style: Style) -> List<Mark> {
  List.filled_by(3, k => {
    side = F32(k) - 1
    tip = root + upright(side * 0.22 + chance.within(0.1)) * (height * chance.between(0.7, 1.1))
    base = root + vec2(side, 0)
    curve(base, base - vec2(0, height * 0.4), tip, vec3(1.1, 1, 0.15), Style {
      ..style,
      brush: :comb,
    })
  })
}

fn broadleaf(edit chance: Chance, root: Vec2, height: F32, style: Style) -> List<Mark> {
  stem = trunk(edit chance, root, height * 0.8, 0.07, style)
  var tree: List<Mark> = [stem]
  for k in 0..(if height > 40 { 7 } else { 3 }) {
    fork = stem.point(1 - F32(k) * 0.06)
    tip = fork
      + upright(F32(k % 2 * 2 - 1) * min(F32(k) * 0.6, 1.1)) * (height * chance.between(0.13, 0.2))
    leaves = Style { ..style, brush: :sponge, tone: style.tone * chance.between(0.65, 0.95) }
    spread = vec2(height * 0.04, 0)
    tree.push(shapes.line(fork, tip, height * 0.01, height * 0.003, style))
    tree.push(shapes.sweep(tip - spread * 2.6, tip + spread * 2.6, 0.1, height * 0.05, style))
    tree.push(shapes.line(tip - spread, tip + spread, 2 + height * 0.06, 2 + height * 0.06, leaves))
  }

  tree
}
