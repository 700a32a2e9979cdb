// Draws the mural's strokes, and the specks that are on their way to become strokes.
import gpu
import graphics as g
import shading { Quad, Rgb, Rgba, Vec2, mix, saturate, smoothstep, srgb, vec2 }
import ../art/sketch
import ../rules/mark { Mark, Style }
import ../rules/mural { Mural, Stroke }
import ../rules/strata { Pigment }
import ./bristles { Spot }
import ./noise

const flight_seconds: F32 = 1.1
const brushing_seconds: F32 = 0.3

data Mineral { thin: Rgb, full: Rgb, thick: Rgb }

// The square roots of the colors, which mix more like paint than the colors do.
const minerals: List<Mineral> = Pigment.all.map(pigment => Mineral {
  thin: srgb(pigment.thin).map(F32.sqrt),
  full: srgb(pigment.full).map(F32.sqrt),
  thick: srgb(pigment.thick).map(F32.sqrt),
})

fn Mineral.at(self, tone: F32) -> Rgb {
  root = @thin.mix(@full, saturate(tone * 2)).mix(@thick, saturate(tone * 2 - 1))
  root * root
}

// A stroke as the GPU has it. `left` is where its scene starts on the wall.
data Daub { mark: Mark, mineral: Mineral, left: F32, lands: F32, seed: F32 }

fn Daub.new(stroke: Stroke, index: Int) -> Daub {
  Daub {
    mark: stroke.mark,
    mineral: minerals[Int(stroke.pigment)],
    left: F32(stroke.scene) * sketch.width,
    lands: stroke.knock.time + flight_seconds,
    seed: shading.random(index),
  }
}

// The GPU's copy of each scene, from its farthest stroke to its nearest.
pub type Paint { scenes: List<gpu.Buffer<Daub>> = [], noises: g.Texture }

pub fn Paint.new(noises: g.Texture) -> Paint { Paint { noises } }

// Strokes are only ever added, so a scene needs sending only when it has more of them.
pub fn Paint.follow(edit self, mural: Mural) {
  for scene in 0..=mural.open_scene {
    strokes = mural.strokes_of(scene)
    if strokes.size == (@scenes.get(scene)?.size else 0) { continue }
    daubs = List.filled_by(strokes.size, k => Daub(strokes[k], k))
    @scenes.truncate(scene)
    @scenes.push(gpu.Buffer.of(daubs.sorted_by(daub => daub.mark.style.nearness)))
  }
}

// Later scenes go underneath, so that where two meet, the finished one is never covered.
pub fn Paint.draw(self, edit pass: g.RenderPass, time: F32, pixel_size: F32) {
  camera = pass.camera
  for scene, daubs in reverse @scenes {
    left = F32(scene) * sketch.width - camera.top_left.x
    if left > camera.size.x or left + sketch.width * 1.3 < 0 { continue }
    pass.draw(
      :triangle_strip,
      bristles.vertex_count,
      daubs.size,
      :alpha,
      (vertex, index) => {
        daub = try daubs.items().get(index)
        if time < daub.lands { return none }
        spot = bristles.corner(daub.mark, vertex, 0.3 + pixel_size)
        (camera.project(spot.at + vec2(daub.left, 0)), spot)
      },
      (_, spot, index) => (try daubs.items().get(index)).color(@noises, spot, time, pixel_size),
    )
  }
}

fn Daub.color(self, noises: g.Texture, spot: Spot, time: F32, pixel_size: F32) -> Rgba {
  style = @mark.style
  downward = spot.across / max(spot.radius, 0.01)

  // The marks of one hillside share their streaks, so that they read as one sweep of the arm.
  run = if style.brush == :flat {
    spot.at.x + style.nearness * 70
  } else {
    spot.along + @seed * 900
  }

  streaks =
    noise.scaled(noises, vec2(run * 0.06, (spot.across + spot.radius) * 0.7), pixel_size * 0.7)
  tooth = noise.scaled(noises, spot.at * 1.1, pixel_size * 1.1)

  roughness = min(spot.radius * 0.25, 0.55)

  // From far away, a frond's leaflets are finer than the pixels, so it's drawn as a solid leaf.
  solid = Mark { ..@mark, style: Style { ..style, brush: :round } }
  shape = if style.brush == :comb and pixel_size > 0.45 { solid } else { @mark }
  inside = bristles.depth_inside(shape, spot) + tooth.cloudy * roughness
  pooling = smoothstep(0.6, 0, inside) * 0.05
  tone = style.tone - style.shade * downward + pooling + streaks.cloudy * 0.17 + tooth.cloudy * 0.09

  length = @mark.length()
  covers = match style.brush {
    :round | :comb => 1
    :flat => smoothstep(0.85, 0.35, downward + streaks.cloudy * 0.5)
    :wash =>
      smoothstep(0.1, 0.6, inside / spot.radius + streaks.cloudy * 0.8) * saturate(inside) * 0.8
    :sponge => smoothstep(0, 0.08, tooth.other + min(inside / spot.radius, 0.55) - 0.3)
  }

  brushed = (time - @lands) / brushing_seconds * (length + 2 * spot.radius) - spot.radius
  edge = saturate(inside / pixel_size + 0.5) * saturate(brushed - spot.along + streaks.cloudy * 3)
  @mineral.at(tone).with_alpha(covers * edge * @within_scene(spot.at.x, streaks.cloudy))
}

// No paint goes to the left of its own scene. The broad brushes run dry at both sides, so that
// each scene frays into the next.
fn Daub.within_scene(self, x: F32, streak: F32) -> F32 {
  if @mark.style.brush is not :flat | :wash { return saturate(x) }
  frayed = x + streak * 16
  saturate(x) * smoothstep(0, 5, frayed) * smoothstep(sketch.overhang - 4, 3, frayed - sketch.width)
}

// ## Specks

// `window` is the middle of the round window, and `radius` its size, both in the wall's units.
pub data Source { window: Vec2, radius: F32 }

data Speck { head: Vec2, tail: Vec2, radius: F32, mineral: Mineral }

pub fn draw_specks(edit pass: g.RenderPass, mural: Mural, source: Source, time: F32) {
  landed = mural.strokes.partition_point(stroke => stroke.knock.time + flight_seconds < time)
  specks = mural.strokes[landed..].map(stroke => {
    progress = (time - stroke.knock.time) / flight_seconds
    Speck {
      head: flight(stroke, source, progress),
      tail: flight(stroke, source, progress - 0.045),
      radius: min(0.4 + stroke.mark.radius(0.5) * 0.1, 1.1),
      mineral: minerals[Int(stroke.pigment)],
    }
  })

  pass.draw_quads(
    gpu.Buffer.of(specks),
    :alpha,
    speck => Quad.stroke(speck.tail, speck.head, speck.radius),
    (pixel, speck) => {
      outward = (pixel.position_2d() - speck.head).length() / speck.radius
      trail = smoothstep(0.3, 0, (pixel.uv.y - 0.5).abs()) * pixel.uv.x * (1 - pixel.uv.x) * 2.5
      covers = max(smoothstep(1, 0.75, outward), trail)
      speck.mineral.at(0.3 + min(outward, 1) * 0.4).with_alpha(covers)
    },
  )
}

// A speck arcs from where it was knocked off to where its stroke begins.
fn flight(stroke: Stroke, source: Source, progress: F32) -> Vec2 {
  from = source.window + stroke.knock.at * source.radius
  to = stroke.mark.from + vec2(F32(stroke.scene) * sketch.width, 0)
  via = from.mix(to, 0.25) + stroke.knock.at * 14 - vec2(0, 42)
  t = mix(progress, smoothstep(0, 1, progress), 0.7)
  from.mix(via, t).mix(via.mix(to, t), t)
}
