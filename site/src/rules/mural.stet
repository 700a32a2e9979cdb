// The pebble and the wall that it pays for. Other modules can change a Mural only through these
// methods, so they choose where a stroke goes, but never its color, and can't take one back.
import shading { Vec2 }
import ./mark { Mark }
import ./pebble { Pebble }
import ./strata { Pigment, SceneId }

// When a speck was knocked off, and where in the round window.
pub data Knock { time: F32, at: Vec2 }

// One grain of the pebble. It's drawn as a speck just after its knock, and as a mark ever after.
pub data Stroke { pigment: Pigment, scene: Int, mark: Mark, knock: Knock }

// The scenes before `open_scene` are finished.
pub type Mural {
  pub readonly pebble: Pebble,
  pub readonly strokes: List<Stroke> = [],
  pub readonly open_scene: Int = 0,
}
  // There's one stroke for each grain that's gone, and it has that grain's color.
  claim @strokes.size == @pebble.worn
  claim every i in 0..@strokes.size { @strokes[i].pigment == @pebble.grains[i] }
  // The strokes are in order of scene, and none is in a scene that's still to come.
  claim every later in 0..@strokes.size {
    every earlier in 0..later { @strokes[earlier].scene <= @strokes[later].scene }
  }
  claim @open_scene >= 0 and every stroke in @strokes { 0 <= stroke.scene <= @open_scene }
  claim every method { @continues(old self) }

// Whether this is the same mural, later on. It has the same pebble and all the earlier strokes, and
// none of its newer ones is in a scene that was finished.
pub spec fn Mural.continues(self, earlier: Mural) -> Bool {
  @pebble.grains == earlier.pebble.grains
    and @pebble.jags == earlier.pebble.jags
    and @open_scene >= earlier.open_scene
    and @strokes.size >= earlier.strokes.size
    and (every i in 0..earlier.strokes.size { identical(@strokes[i], earlier.strokes[i]) })
    and (every i in earlier.strokes.size..@strokes.size { @strokes[i].scene >= earlier.open_scene })
}

// So what's true of one change is true of any number of them.
pub proof fn keeps_continuing(first: Mural, second: Mural, third: Mural) {
  claim if second.continues(first) and third.continues(second) { third.continues(first) }
}

// What a viewer must never see: a finished scene that has changed, or a stone that has grown.
pub proof fn nothing_is_undone(earlier: Mural, later: Mural, scene: SceneId) {
  require later.continues(earlier)
  claim if scene < earlier.open_scene {
    identical(later.strokes_of(scene), earlier.strokes_of(scene))
  }

  claim later.pebble.left() <= earlier.pebble.left()

  if scene < earlier.open_scene {
    prove later.spent_before(scene) == earlier.spent_before(scene)
    prove later.spent_before(scene + 1) == earlier.spent_before(scene + 1)
  }
}

pub fn Mural.new(seed: Int) -> Mural { Mural { pebble: Pebble(seed) } }

// Wears one grain off the pebble, and makes the mark with it. A bare core paints nothing.
pub fn Mural.paint(edit self, mark: Mark, knock: Knock) {
  claim @pebble.left() == max(old @pebble.left() - 1, 0)
  claim @open_scene == old @open_scene

  // The new stroke is this mark, in the open scene. `continues` covers all the earlier ones.
  claim every i in old @strokes.size..@strokes.size {
    @strokes[i].scene == @open_scene and identical(@strokes[i].mark, mark)
  }

  pigment = @pebble.chip() else return
  @strokes.push(Stroke { pigment, scene: @open_scene, mark, knock })
}

pub fn Mural.finish_scene(edit self) {
  claim @open_scene == old @open_scene + 1
  claim identical(@strokes, old @strokes) and identical(@pebble, old @pebble)

  @open_scene += 1
}

// How many grains went into the scenes before this one.
pub fn Mural.spent_before(self, scene: Int) -> Size {
  claim result <= @strokes.size
  claim every i in 0..@strokes.size { (i < result) == (@strokes[i].scene < scene) }

  @strokes.partition_point(stroke => stroke.scene < scene)
}

pub fn Mural.strokes_of(self, scene: Int) -> [Stroke] {
  claim identical(result, @strokes.filter(stroke => stroke.scene == scene))

  @strokes[@spent_before(scene)..@spent_before(scene + 1)]
}
