// The child who finds the pebble. She faces right, in a raincoat and boots. Her pose's `stoop`
// reaches to the ground, and its `lift` holds the stone up to the light.
import math { pi }
import shading { Vec2, cos, sin, vec2 }
import ../art/shapes { dab, line }
import ../art/sketch { Coat, Sketch }
import ../rules/mark { Mark, Style }
import ./anatomy { knot, part }
import ./limbs
import ./pose { Placement, Pose }

// These are in order from the farthest to the nearest.
table Stuff | coat: Coat | tone: F32 {
  plait     | :figure    | 0.95
  legs      | :figure    | 0.85
  boots     | :figure    | 0.52
  raincoat  | :accent    | 0.5
  skin      | :figure    | 0.2
  hair      | :figure    | 0.97
  cheek     | :figure    | 0.34
  pocket    | :accent    | 0.85
  sleeve    | :accent    | 0.66
}

data Piece { stuff: Stuff, mark: Mark }

fn made_of(stuff: Stuff, marks: [Mark]) -> List<Piece> { marks.map(mark => Piece { stuff, mark }) }

fn hips(pose: Pose) -> Vec2 {
  vec2(-5 * pose.stoop, -20 + pose.stoop * 9 - sin(pose.stride).powi(2) * 0.6)
}

fn torso(pose: Pose) -> Placement {
  Placement { at: hips(pose), angle: pose.stoop * 1.1 - pose.lift * 0.05 }
}

// At rest, her hand is at her pocket.
pub fn hand(pose: Pose) -> Vec2 {
  torso(pose).point(vec2(2.6, -1.2)).mix(vec2(13, -2.5), pose.stoop).mix(vec2(12.5, -39), pose.lift)
}

fn pieces(pose: Pose) -> List<Piece> {
  body = torso(pose)
  skull = Placement { at: body.point(vec2(0.6, -20.5)), angle: pose.stoop * 0.8 - pose.lift * 0.15 }
  legs = leg(pose, pose.stride + pi) + leg(pose, pose.stride)
  raincoat(body) + head(skull) + legs + arm(body.point(vec2(0, -12.5)), hand(pose))
}

fn raincoat(body: Placement) -> List<Piece> {
  coat = Mark { ..part(knot(0, 13, 3.4), knot(0, 6, 4.6), knot(-0.4, -4, 6.8)), joins_next: true }
  hood = part(knot(-1, 15, 1.8), knot(-4, 15, 2.4), knot(-5, 12, 1.2))
  pocket = Mark { ..line(vec2(2.6, -1), vec2(2.6, 0.4), 1.9, 1.9, Style {}), joins_previous: true }
  made_of(:raincoat, body.marks([coat, hood])) + made_of(:pocket, [body.mark(pocket)])
}

fn head(skull: Placement) -> List<Piece> {
  face = [dab(Vec2.zero(), 4.9, Style {}), dab(vec2(4.8, 0.7), 0.75, Style {})]
  fringe = part(knot(-2.4, 2.6, 2.6), knot(1, 5.2, 2), knot(4.6, 2.4, 0.6))
  nape = part(knot(-2.4, 2.6, 2.6), knot(-4.2, 0, 2.4), knot(-3, -3, 1.2))
  smile = part(knot(2.4, -2.1, 0.12), knot(3, -2.8, 0.2), knot(4, -2.5, 0.12))
  plait = part(knot(-4.6, 3, 0.8), knot(-10, 4, 3), knot(-10, -5, 0.2))
  made_of(:skin, skull.marks(face))
    + made_of(:hair, skull.marks([fringe, nape, dab(vec2(2.9, -0.5), 0.52, Style {}), smile]))
    + made_of(:plait, [skull.mark(plait)])
    + made_of(:cheek, [skull.mark(dab(vec2(1.2, 1.5), 1, Style {}))])
}

fn leg(pose: Pose, stride: F32) -> List<Piece> {
  heel = vec2(cos(stride) * 4.5 - 1, min(sin(stride), 0) * 2.5 - 1.6)
  knee = limbs.joint(hips(pose), heel, 9.5, 1)
  bones = [line(hips(pose), knee, 2.4, 1.7, Style {}), line(knee, heel, 1.7, 1.3, Style {})]
  shaft = Mark { ..line(knee.mix(heel, 0.35), heel, 2.1, 1.7, Style {}), joins_previous: true }
  foot = line(heel, heel + vec2(3.2, 0.4), 1.7, 1.3, Style {})
  made_of(:legs, bones) + made_of(:boots, [shaft, foot])
}

fn arm(shoulder: Vec2, fingers: Vec2) -> List<Piece> {
  elbow = limbs.joint(shoulder, fingers, 7.6, -1)
  cuff = elbow.mix(fingers, 0.6)
  sleeve = [line(shoulder, elbow, 2, 1.7, Style {}), line(elbow, cuff, 1.7, 1.5, Style {})]
  made_of(:sleeve, sleeve) + made_of(:skin, [line(cuff, fingers, 1, 1.3, Style {})])
}

pub fn silhouette(pose: Pose) -> List<Mark> { pieces(pose).map(piece => piece.mark) }

// The yellow for her coat is the very last of the pebble, so the coat is first laid in with red.
pub fn paint(edit scene: Sketch, pose: Pose, place: Placement) {
  for piece in pieces(pose) {
    style = Style { tone: piece.stuff.tone, shade: -0.05, nearness: F32(Int(piece.stuff)) / 100 }
    mark = place.mark(Mark { ..piece.mark, style })
    scene.add_animal(:figure, [mark])
    if piece.stuff.coat == :accent { scene.add_animal(:accent, [mark]) }
  }
}
