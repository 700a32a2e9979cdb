// Draws the shadows of the living, as a texture whose red is how dark they are.
import gpu
import graphics as g
import shading { rgba, sin, smoothstep, vec2 }
import ../rules/mark { Mark, Style }
import ../scenery/riverside
import ../story/staging
import ../story/story { Story }
import ./bristles

// The riverside is kept on the GPU until the story moves to another scene.
pub type Shadows { scene: Int, riverside: gpu.Buffer<Mark> }

pub fn Shadows.new(story: Story) -> Shadows {
  Shadows {
    scene: story.scene(),
    riverside: gpu.Buffer.of(riverside.marks(story.seed, story.scene())),
  }
}

pub fn Shadows.follow(edit self, story: Story) {
  if story.scene() != @scene { self = Shadows(story) }
}

pub fn Shadows.draw(self, edit pass: g.RenderPass, story: Story) {
  presence = staging.river_presence(story)
  if presence > 0 {
    cast(edit pass, @riverside, Casting {
      left: staging.corner_of(@scene).x,
      presence,
      breeze: 1,
      time: story.time,
    })
  }

  for actor in staging.actors(story) {
    marks = actor.silhouette().map(mark => Mark { ..mark, style: Style { tone: 0.88 } })
    cast(edit pass, gpu.Buffer.of(marks), Casting { presence: actor.presence })
  }
}

data Casting { presence: F32, left: F32 = 0, breeze: F32 = 0, time: F32 = 0 }

fn cast(edit pass: g.RenderPass, marks: gpu.Buffer<Mark>, how: Casting) {
  camera = pass.camera
  pass.draw(
    :triangle_strip,
    bristles.vertex_count,
    marks.size,
    :max,
    (vertex, index) => {
      spot = bristles.corner(try marks.items().get(index), vertex, 0.8)
      sway = sin(how.time * 1.1 + spot.at.x * 0.05) * (100 - spot.at.y) * 0.012 * how.breeze
      (camera.project(spot.at + vec2(how.left + sway, sway * 0.3)), spot)
    },
    (_, spot, index) => {
      // The farther a thing is from the wall, the softer its shadow.
      mark = try marks.items().get(index)
      blur = 0.2 + max(-mark.style.nearness, 0) * 0.05
      inside = smoothstep(-blur, blur * 0.5, bristles.depth_inside(mark, spot))
      rgba(inside * mark.style.tone * how.presence, 0, 0, 1)
    },
  )
}
