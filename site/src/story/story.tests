import ../figures/outlines
import ../figures/pose { Placement }
import ./staging

pub fn play_until(edit story: Story, act: Act) {
  for _ in 0..20_000 {
    story.step(1.0 / 60.0)
    if story.act == act { return }
  }

  panic("the story never got to that act")
}

test "the long neck's mouth comes right down to the pebble" {
  var story = Story(1)
  lying = staging.pebble(story) else panic("it starts in sight")
  play_until(edit story, :rise)
  taken = staging.pebble(story) else panic("it's seen going down")
  expect (taken.at - lying.at).length() < 2 and story.mural.strokes.is_empty()
}

test "the first life spends the ochre band, and nothing is worn while the pebble lies by the river" {
  var story = Story(1)
  play_until(edit story, :parting)
  expect [0, 1, 2, 3].map(scene => story.setting_of(scene))
    == [:fern_plain, :nesting_ground, :flood, :bones]
  play_until(edit story, :painting)
  expect story.mural.strokes.size == 3200
  play_until(edit story, :drying)
  expect story.mural.strokes_of(4)[0].pigment == :malachite
}

test "only an animal that's passing can be chosen, and only once" {
  var story = Story(1)
  story.choose(:diplodocus)
  play_until(edit story, :parade)
  story.choose(:triceratops)
  story.choose(:stegosaurus)
  story.choose(:allosaurus)
  expect story.hosts == [:diplodocus, :stegosaurus]
}

test "whoever is chosen, every scene gets its own layers, and the child pockets the bare core" {
  set_time_limit(2m)
  choice = each(0..3)
  var story = Story(choice)
  for _ in 0..4 {
    play_until(edit story, :parade)
    story.choose(story.passersby()[choice])
  }

  play_until(edit story, :ended)
  expect story.mural.pebble.left() == 0 and story.host_of(story.scene()) == :child
  expect [0, 4, 8, 12, 16].map(scene => story.mural.strokes_of(scene)[0].pigment)
    == [:ochre, :malachite, :hematite, :azurite, :purpurite]
  for scene in 0..=strata.last_scene { expect story.mural.strokes_of(scene).size == 800 }
}

test "in every scene, the first forty specks fly within four seconds, and fill in the host's shadow" {
  set_time_limit(5m)
  choice = each(0..3)
  var story = Story(choice)
  for scene in 0..=strata.last_scene {
    if scene is 4 | 8 | 12 | 16 {
      play_until(edit story, :parade)
      story.choose(story.passersby()[choice])
    }

    play_until(edit story, :painting)
    (start, shadow) = (story.time, staging.actors(story)[0].silhouette())
    play_until(edit story, :drying)
    first = story.mural.strokes_of(scene)[..40]
    expect first.all(stroke => stroke.knock.time - start < 4)

    within_scene = Placement { at: staging.corner_of(scene) * -1 }
    expect outlines.first_lost(shadow, first.map(stroke => stroke.mark), within_scene) == none
  }

  // The specks that are still in the air are found by a search that relies on this.
  knocks = story.mural.strokes.map(stroke => stroke.knock.time)
  expect every k in 1..knocks.size { knocks[k - 1] <= knocks[k] }
}

test "no speck of the first scene lands below the wall" {
  var story = Story(1)
  play_until(edit story, :drying)
  expect story.mural.strokes.count(stroke => {
    outlines.discs([stroke.mark]).all(disc => disc.at.y - disc.radius > sketch.height)
  }) == 0
}

test "the hunt is the sixth scene, and is paid for by the green band's specks from 4,000 to 4,800" {
  var story = Story(1)
  play_until(edit story, :parade)
  story.choose(:allosaurus)
  for _ in 0..2 {
    play_until(edit story, :walk)
    play_until(edit story, :painting)
  }

  expect story.setting_of(story.scene()) == :hunt and story.mural.pebble.worn == 4000
  play_until(edit story, :drying)
  expect story.mural.pebble.worn == 4800
  expect Set.of(story.mural.strokes_of(5).map(stroke => stroke.pigment))
    == Set.of([strata.Pigment.malachite, :turquoise, :orpiment])
}

test "an animal that takes the pebble unasked gets the very strokes that it would if chosen" {
  set_time_limit(2m)
  var waited = Story(each(1, 2, 3))
  play_until(edit waited, :parade)
  var chosen = copy waited
  play_until(edit waited, :parting)
  chosen.choose(waited.hosts[1])
  play_until(edit chosen, :parting)
  expect waited.setting_of(5) == setting.own_scene(waited.hosts[1])
  expect waited.mural.strokes.map(stroke => stroke.mark)
    == chosen.mural.strokes.map(stroke => stroke.mark)
}

test "each scene is painted as its caption says, and its host walks into the pose without a jump" {
  set_time_limit(5m)
  choice = each(0..3)
  var story = Story(choice)
  for scene in 0..strata.last_scene {
    if scene is 4 | 8 | 12 | 16 {
      play_until(edit story, :parade)
      story.choose(story.passersby()[choice])
    }

    play_until(edit story, :walk)
    var arriving = staging.actors(story)[0]
    while story.act == :walk {
      arriving = staging.actors(story)[0]
      story.step(1.0 / 60.0)
    }

    sitting = outlines.discs(staging.actors(story)[0].silhouette())
    expect outlines.discs(arriving.silhouette()).all(disc => disc.overhang(sitting) < 0.1)

    play_until(edit story, :drying)
    var plan = Sketch(choice, scene)
    captioned = story.setting_of(scene) else panic("only the child has no setting")
    captioned.compose(edit plan, story.hosts[scene / 4].anatomy())
    expect story.mural.strokes_of(scene).map(stroke => stroke.mark) == plan.fit(scene)
  }
}

test "the child's clouds are the five hosts, and not the Tyrannosaurus that the Ankylosaurus met" {
  set_time_limit(2m)
  var story = Story(1), plan = Sketch(1, strata.last_scene)
  hosts: List<Species> = [:diplodocus, :allosaurus, :spinosaurus, :gallimimus, :ankylosaurus]
  for host in hosts[1..] {
    play_until(edit story, :parade)
    story.choose(host)
  }

  play_until(edit story, :ended)
  today.compose(edit plan, hosts)
  expect story.mural.strokes_of(20).map(stroke => stroke.mark) == plan.fit(strata.last_scene)
}
