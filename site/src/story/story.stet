// The course of events, from one act to the next. staging.stet says how each act looks.
import ../art/hand
import ../art/sketch { Sketch }
import ../chance { Chance }
import ../figures/host { Host }
import ../figures/species { Species }
import ../rules/mural { Mural }
import ../rules/strata { SceneId, grains_per_scene }
import ../scenes/setting { Setting }
import ../scenes/today
import ./gizzard { Gizzard }
import ./itinerary
import ./painter { Painter }

// What's round the pebble.
pub type Surroundings = river | gizzard | mittens

// `vigor` is how hard the stones are churned. Painting has no set time, and lasts until it's done.
pub table Act | seconds: F32 | surroundings: Surroundings | vigor: F32 {
  seasons     | 12           | :river                     | 0
  parade      | 16           | :river                     | 0
  approach    | 5            | :river                     | 0
  stoop       | 2.5          | :river                     | 0
  rise        | 2.5          | :gizzard                   | 0.3
  walk        | 6            | :gizzard                   | 0.3
  painting    | 0            | :gizzard                   | 1
  drying      | 4            | :gizzard                   | 0.3
  parting     | 5            | :river                     | 0
  pocketing   | 9            | :gizzard                   | 0.3
  ended       | 0            | :gizzard                   | 0
}

// `hosts` has each animal that has taken the pebble, or is about to. `elapsed` counts from the
// start of the act, and `moved` is the time when the surroundings last changed.
pub type Story {
  pub readonly seed: Int,
  pub readonly mural: Mural,
  pub readonly gizzard: Gizzard,
  painter: Painter = Painter([]),
  hosts: List<Species> = [:diplodocus],
  pub readonly act: Act = :approach,
  pub readonly elapsed: F32 = 0,
  pub readonly last_act_seconds: F32 = 0,
  pub readonly time: F32 = 0,
  pub readonly moved: F32 = -1,
}
  // A story keeps the pebble and the mural that it began with.
  claim every method { @mural.continues(old @mural) and @seed == old @seed }
  // Each scene is paid for by its own layers, and isn't finished until they're all spent.
  claim every i in 0..@mural.strokes.size { @mural.strokes[i].scene == i / grains_per_scene }
  claim @mural.strokes.size + @painter.waiting()
    == (@mural.open_scene + (if @act is :painting | :drying { 1 } else { 0 })) * grains_per_scene
  claim @painter.waiting() <= (if @act == :painting { grains_per_scene } else { 0 })
  // What's on the wall of the open scene is what the painter has done.
  claim if @act is :painting | :drying {
    @painter.has_painted(@mural, @mural.open_scene * grains_per_scene)
  }
  // A hand that has been asked for stays so until its scene has dried.
  claim every method {
    if old @act == :painting and old @painter.has_hand() {
      @painter.has_hand()
        and @act is :painting | :drying
        and @mural.open_scene == old @mural.open_scene
    }
  }
  // The child pockets the stone when the last scene is finished, and no sooner.
  claim @mural.open_scene <= strata.last_scene + 1
  claim (@act is :pocketing | :ended) == (@mural.open_scene > strata.last_scene)
  claim @mural.pebble.grains.size == (strata.last_scene + 1) * grains_per_scene
  // Each life after the first has a host that passed the river for it, chosen or not.
  claim @hosts.size <= 5 and every life in 1..@hosts.size {
    itinerary.passersby(strata.band_of(life * 4)).has(@hosts[life])
  }
  claim @hosts.size
    == min(@mural.open_scene / 4 + (if @act is :parting | :seasons | :parade { 0 } else { 1 }), 5)
  claim if @act is :parting | :seasons | :parade {
    @mural.open_scene % 4 == 0 and @mural.open_scene > 0
  }

pub fn Story.new(seed: Int) -> Story {
  mural = Mural(seed)
  Story { seed, gizzard: Gizzard(seed, mural.pebble), mural }
}

pub fn Story.scene(self) -> SceneId { min(@mural.open_scene, strata.last_scene) }

// Whether the story has come to the last scene, which is the child's.
pub fn Story.is_today(self) -> Bool { @scene() == strata.last_scene }

pub fn Story.is_new_life(self) -> Bool { @scene() % strata.scenes_per_life == 0 }

pub fn Story.host_of(self, scene: SceneId) -> Host {
  if scene == strata.last_scene { :child } else { :animal(@hosts[scene / strata.scenes_per_life]) }
}

// This is none for the child's scene.
pub fn Story.setting_of(self, scene: SceneId) -> Setting? {
  :animal(kind) = @host_of(scene) else return none
  itinerary.setting_of(@seed, scene, kind)
}

// The child has no gizzard, but she rattles the pebble in her mittens with her other finds.
pub fn Story.surroundings(self) -> Surroundings {
  if @is_today() and @act.surroundings == :gizzard { :mittens } else { @act.surroundings }
}

pub fn Story.passersby(self) -> List<Species> { itinerary.passersby(strata.band_of(@scene())) }

// How much of the act has gone by, from 0 to 1.
pub fn Story.progress(self) -> F32 {
  if @elapsed < @act.seconds { @elapsed / @act.seconds } else { 1 }
}

// Sends an animal to the pebble, if it's one of those that are passing now.
pub fn Story.choose(edit self, animal: Species) {
  if @act != :parade or not @passersby().has(animal) { return }
  @begin_next_act(chosen: animal)
}

pub fn Story.can_leave_hand(self) -> Bool { @painter.can_add_hand() }

// Asks for a handprint in the scene that's being painted. It comes as the story goes on.
pub fn Story.leave_hand(edit self) {
  claim if old @can_leave_hand() {
    @act == :painting and @painter.has_hand()
  } else {
    identical(self, old self)
  }

  claim not @can_leave_hand() and identical(@mural, old @mural)

  @painter.add_hand()
}

// `shaking` multiplies the gizzard's own vigor.
pub fn Story.step(edit self, seconds: F32, shaking: F32 = 1) {
  // Nothing is worn between scenes, or while the pebble lies by the river.
  claim if old @act != :painting { @mural.pebble.worn == old @mural.pebble.worn }

  // No hand comes unasked.
  claim if @act == :painting and @painter.has_hand() {
    old @act == :painting and old @painter.has_hand()
  }

  if @act == :ended { return }
  @time += seconds
  @elapsed += seconds
  if @act.vigor > 0 { @gizzard.step(seconds, @act.vigor * shaking, @mural.pebble) }
  @painter.grind(edit @mural, seconds * shaking, @gizzard.contact, @time)
  if @elapsed >= @act.seconds and @painter.is_done() { @move_on() }
}

fn Story.move_on(edit self) {
  proved require @painter.is_done()

  if @act == :parade {
    var chance = Chance(@seed, stream: @scene())
    @choose(@passersby()[chance.below(@passersby().size)])
  } else {
    @begin_next_act()
  }
}

fn Story.next_act(self) -> Act {
  match @act {
    :seasons => if @is_today() { :approach } else { :parade }
    :parade => :approach
    :approach => :stoop
    :stoop => :rise
    :rise => :walk
    :walk => :painting
    :painting => :drying
    :drying if @is_today() => :pocketing
    :drying => if (@scene() + 1) % strata.scenes_per_life == 0 { :parting } else { :walk }
    :parting => :seasons
    :pocketing | :ended => :ended
  }
}

// It has the marks for the open scene, in the order that they'll be painted.
fn Story.next_painter(self) -> Painter {
  var plan = Sketch(@seed, @scene())
  match @host_of(@scene()) {
    :animal(kind) => itinerary.setting_of(@seed, @scene(), kind).compose(edit plan, kind.anatomy())
    :child => today.compose(edit plan, @hosts)
  }

  marks = plan.fit(@scene())
  Painter(marks, courses: plan.courses(@scene()), handprint: hand.plan_for(plan.planned))
}

// A parade ends with someone chosen, and no other act does.
fn Story.begin_next_act(edit self, chosen: Species? = none) {
  proved require @painter.is_done()
  proved require if chosen is some(animal) {
    @act == :parade and @passersby().has(animal)
  } else {
    @act != :parade
  }

  act = @next_act()
  if act == :painting { @painter = @next_painter() }
  if @act == :drying { @mural.finish_scene() }
  if chosen is some(animal) { @hosts.push(animal) }
  if act.surroundings != @act.surroundings {
    @gizzard = Gizzard(@seed +% @mural.pebble.worn +% Int(act), @mural.pebble)
    @moved = @time
  }

  (@act, @last_act_seconds, @elapsed) = (act, @elapsed, 0)
}

// No scene is left half painted, and no paint is left over.
pub proof fn every_scene_is_whole(story: Story, scene: SceneId) {
  claim if scene < story.mural.open_scene { story.mural.strokes_of(scene).size == 800 }
  claim if story.act is :pocketing | :ended {
    story.mural.open_scene == 21 and story.mural.pebble.left() == 0
  }

  if scene < story.mural.open_scene {
    starts_on_its_own_layers(story, scene)
    starts_on_its_own_layers(story, scene + 1)  // It ends where the next one starts.
  }
}

// By the time that a scene dries, a hand that was asked for is on the wall, stroke for stroke.
pub proof fn every_hand_is_whole(story: Story) {
  claim if story.act == :drying and story.painter.hand_turn is some(turn) {
    story.painter.handprint is some(print) and print.size == 12 and every k, mark in print {
      identical(story.mural.strokes[story.mural.open_scene * 800 + turn + k].mark, mark)
    }
  }
}

proof fn starts_on_its_own_layers(story: Story, scene: Int) {
  require 0 <= scene <= story.mural.open_scene
  claim story.mural.spent_before(scene) == scene * grains_per_scene
}
