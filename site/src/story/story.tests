import ../figures/outlines
import ../figures/pose { Placement }
import ../rules/mural { Stroke }
import ../scenes/sketches { fitted, hosts_picked }
import ./staging

// Plays for one step. `choosing` has a host for each life. If it's empty, a choice runs out.
fn play_on(edit story: Story, choosing: [Species] = []) {
  if story.act == :parade and choosing.get(story.scene() / 4) is some(host) {
    story.choose(host)
    expect story.host_of(story.scene()) == :animal(host)
  }

  story.step(1.0 / 60.0)
}

fn play_until(edit story: Story, act: Act, choosing: [Species] = []) {
  var steps_in_life = 0
  while steps_in_life < 20_000 {
    lives = story.hosts.size
    play_on(edit story, choosing: choosing)
    if story.act == act { return }
    steps_in_life = if story.hosts.size > lives { 0 } else { steps_in_life + 1 }
  }

  panic("the story never got to that act")
}

test "the long neck's mouth comes right down to the pebble" {
  var story = Story(1)
  lying = staging.pebble(story) else panic("it starts in sight")
  play_until(edit story, :rise)
  taken = staging.pebble(story) else panic("it's seen going down")
  expect (taken.at - lying.at).length() < 2 and story.mural.strokes.is_empty()
}

test "the first life spends the ochre band, and nothing is worn while the pebble lies by the river" {
  var story = Story(1)
  play_until(edit story, :parting)
  expect [0, 1, 2, 3].map(scene => story.setting_of(scene))
    == [:fern_plain, :nesting_ground, :flood, :bones]
  play_until(edit story, :painting)
  expect story.mural.strokes.size == 3200
  play_until(edit story, :drying)
  expect story.mural.strokes_of(4)[0].pigment == :malachite
}

test "only an animal that's passing can be chosen, and only once" {
  var story = Story(1)
  story.choose(:diplodocus)
  play_until(edit story, :parade)
  story.choose(:triceratops)
  story.choose(:stegosaurus)
  story.choose(:allosaurus)
  expect story.hosts == [:diplodocus, :stegosaurus]
}

test "whoever is chosen, every scene gets its own layers, and the child pockets the bare core" {
  set_time_limit(2m)
  pick = each(0..3)
  var story = Story(pick)
  play_until(edit story, :ended, choosing: hosts_picked([pick; 4]))
  expect story.mural.pebble.left() == 0 and story.host_of(story.scene()) == :child
  expect [0, 4, 8, 12, 16].map(scene => story.mural.strokes_of(scene)[0].pigment)
    == [:ochre, :malachite, :hematite, :azurite, :purpurite]
  for scene in 0..=strata.last_scene { expect story.mural.strokes_of(scene).size == 800 }
}

test "in every scene, the first forty specks fly within four seconds, and fill in the host's shadow" {
  set_time_limit(5m)
  pick = each(0..3)
  var story = Story(pick)
  for scene in 0..=strata.last_scene {
    play_until(edit story, :painting, choosing: hosts_picked([pick; 4]))
    (start, shadow) = (story.time, staging.actors(story)[0].silhouette())
    play_until(edit story, :drying)
    first = story.mural.strokes_of(scene)[..40]
    expect first.all(stroke => stroke.knock.time - start < 4)

    within_scene = Placement { at: staging.corner_of(scene) * -1 }
    expect outlines.first_lost(shadow, first.map(stroke => stroke.mark), within_scene) == none
  }

  // The specks that are still in the air are found by a search that relies on this.
  knocks = story.mural.strokes.map(stroke => stroke.knock.time)
  expect every k in 1..knocks.size { knocks[k - 1] <= knocks[k] }
}

test "no speck of the first scene lands below the wall" {
  var story = Story(1)
  play_until(edit story, :drying)
  expect story.mural.strokes.count(stroke => {
    outlines.discs([stroke.mark]).all(disc => disc.at.y - disc.radius > sketch.height)
  }) == 0
}

test "the hunt is the sixth scene, and is paid for by the green band's specks from 4,000 to 4,800" {
  var story = Story(1)
  play_until(edit story, :parade)
  story.choose(:allosaurus)
  for _ in 0..2 {
    play_until(edit story, :walk)
    play_until(edit story, :painting)
  }

  expect story.setting_of(story.scene()) == :hunt and story.mural.pebble.worn == 4000
  play_until(edit story, :drying)
  expect story.mural.pebble.worn == 4800
  expect Set.of(story.mural.strokes_of(5).map(stroke => stroke.pigment))
    == Set.of([strata.Pigment.malachite, :turquoise, :orpiment])
}

test "an animal that takes the pebble unasked gets the very strokes that it would if chosen" {
  set_time_limit(2m)
  var waited = Story(each(1, 2, 3))
  play_until(edit waited, :parade)
  var chosen = copy waited
  play_until(edit waited, :parting)
  chosen.choose(waited.hosts[1])
  play_until(edit chosen, :parting)
  expect waited.setting_of(5) == setting.own_scene(waited.hosts[1])
  expect waited.mural.strokes.map(stroke => stroke.mark)
    == chosen.mural.strokes.map(stroke => stroke.mark)
}

test "each scene is painted as its caption says, and its host walks into the pose without a jump" {
  set_time_limit(5m)
  pick = each(0..3)
  var story = Story(pick)
  for scene in 0..strata.last_scene {
    play_until(edit story, :walk, choosing: hosts_picked([pick; 4]))
    var arriving = staging.actors(story)[0]
    while story.act == :walk {
      arriving = staging.actors(story)[0]
      play_on(edit story)
    }

    sitting = outlines.discs(staging.actors(story)[0].silhouette())
    expect outlines.discs(arriving.silhouette()).all(disc => disc.overhang(sitting) < 0.1)

    play_until(edit story, :drying)
    captioned = story.setting_of(scene) else panic("only the child has no setting")
    plan = sketches.of_setting(captioned, story.hosts[scene / 4], pick, scene)
    expect story.mural.strokes_of(scene).map(stroke => stroke.mark) == fitted(plan, scene)
  }
}

test "the child's clouds are the five hosts, and not the Tyrannosaurus that the Ankylosaurus met" {
  set_time_limit(2m)
  var story = Story(1)
  hosts: List<Species> = [:diplodocus, :allosaurus, :spinosaurus, :gallimimus, :ankylosaurus]
  play_until(edit story, :ended, choosing: hosts)
  plan = sketches.of_today(hosts, 1)
  expect story.mural.strokes_of(20).map(stroke => stroke.mark) == fitted(plan, strata.last_scene)
}

// Nothing else is as near as a hand.
pub fn hand_strokes(story: Story, scene: Int) -> List<Stroke> {
  story.mural.strokes_of(scene).filter(stroke => stroke.mark.style.nearness > 5.5)
}

// Plays on until this many specks of a scene have flown.
fn play_into(edit story: Story, scene: Int, specks: Int, choosing: [Species]) {
  while story.mural.strokes.size < scene * 800 + specks
      or story.scene() < scene
      or story.act is not :painting | :drying {
    play_on(edit story, choosing: choosing)
  }
}

test "in every scene, a press leaves one whole hand within five seconds, and only retouching goes" {
  set_time_limit(10m)
  (pick, specks) = (each(0..3), each(0, 266, 592, 700))
  hosts = hosts_picked([pick; 4])
  var story = Story(pick)
  for scene in 0..=strata.last_scene {
    play_into(edit story, scene, specks, hosts)
    expect story.can_leave_hand() and hand_strokes(story, scene) == []
    pressed = story.time
    story.leave_hand()
    while story.act is :painting | :drying {
      expect not story.can_leave_hand()
      story.leave_hand()
      play_on(edit story)
    }

    var plan = sketches.in_mural(hosts, pick, scene)
    (print, strokes) = (hand_strokes(story, scene), story.mural.strokes_of(scene))
    expect print.map(stroke => stroke.mark) == hand.hand_in(plan)
    expect print.all(stroke => stroke.pigment == print[0].pigment)

    // A speck takes 1.4 seconds to fly and be brushed out.
    expect print[11].knock.time + 1.4 - pressed < (if specks == 0 { 5 } else { 2.5 })
    expect strokes[..40].map(stroke => stroke.mark) == plan.fit(scene)[..40]
    for layer in strata.layers(scene) {
      planned = plan.marks_in(layer.pigment, strata.band_of(scene))
      painted = strokes.filter(stroke => stroke.pigment == layer.pigment and not print.has(stroke))
      expect painted.map(stroke => stroke.mark)[..planned.size] == planned
    }
  }
}

test "a hand can be left from a scene's first speck till near its last, and at no other time" {
  set_time_limit(10m)
  pick = each(0..3)
  hosts = hosts_picked([pick; 4])
  var story = Story(pick), last_chance: F32 = 0, was_open = false
  while story.act != :ended {
    play_on(edit story, choosing: hosts)
    specks = story.mural.strokes_of(story.scene()).size
    if story.can_leave_hand() {
      expect story.act == :painting and (was_open or specks == 0)
      last_chance = story.time
    } else if story.act == :painting {
      expect specks > 718 and story.time - last_chance < 3
    } else {
      story.leave_hand()
    }

    was_open = story.can_leave_hand()
  }

  for scene in 0..=strata.last_scene { expect hand_strokes(story, scene) == [] }
}
