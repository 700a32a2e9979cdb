// The words under the wall.
import ./rules/pebble
import ./rules/strata { Band, SceneId }
import ./story/season
import ./story/story { Story }
import ./viewpoint
import ./world { World }

pub data Caption { title: Text, detail: Text }

pub fn Caption.new(world: World) -> Caption {
  (story, scene) = (world.story, subject(world))
  title: Text = if not world.is_looking_back() {
    happening(story)
  } else if world.shows_whole_mural {
    "Touch a scene to visit it"
  } else if story.mural.strokes_of(scene).is_empty() {
    "Bare plaster, still to be paid for"
  } else {
    scene_title(story, scene)
  }

  Caption { title, detail: account(story, scene, world.worn()) }
}

// The scene that the caption is about. A parting belongs to the life that it ends.
fn subject(world: World) -> SceneId {
  if world.eye.goal is not none { return viewpoint.scene_at(world.eye.place) }
  if world.story.act == :parting { world.story.scene() - 1 } else { world.story.scene() }
}

fn happening(story: Story) -> Text {
  match story.act {
    :seasons => "{season.now(story).title} comes to the river"
    :parade => "Who will swallow it?"
    :approach if story.scene() == 0 => "A jagged pebble lies by a river"
    :approach | :stoop => "{host_name(story, story.scene())} comes down to the water"
    :rise if story.is_today() => "She picks it up"
    :rise => "Down it goes, to join the stomach stones"
    :walk | :painting | :drying => scene_title(story, story.scene())
    :parting if story.setting_of(story.scene() - 1) == :cough => "Out it comes"
    :parting => "The river washes it out of the bones"
    :pocketing => "She puts it in her pocket"
    :ended => "This is what the pebble paid for"
  }
}

fn host_name(story: Story, scene: SceneId) -> Text {
  match story.host_of(scene) {
    :animal(kind) => kind.title
    :child => "A child"
  }
}

fn scene_title(story: Story, scene: SceneId) -> Text {
  setting = story.setting_of(scene) else return "A child finds something shiny"
  "{host_name(story, scene)}: {setting.title}"
}

table date(band: Band) -> Str {
  :ochre  => "154 million years ago"
  :green  => "150 million years ago"
  :red    => "120 million years ago"
  :blue   => "75 million years ago"
  :violet => "66 million years ago"
  :heart  => "Today"
}

fn account(story: Story, scene: SceneId, worn: Int) -> Text {
  grains = story.mural.pebble.grains
  millimeters = F64(2 * pebble.radius(pebble.mean_jag, grains.size - worn)) / 1e6
  surface = grains.get(worn).map(grain => "{grain.name} showing") else "worn to its core"
  spent = "{worn.with_commas()} of {grains.size.with_commas()} specks spent"
  "{date(strata.band_of(scene))} · {millimeters.to_fixed(1)} mm, {surface} · {spent}"
}
