// The frost. Each rib in the night's record is one quad: a pair of barbed feathers, and the piece
// of stem that leads up to them.
import gpu
import graphics { RenderPass }
import shading {
  Quad, Rgb, Rgba, Vec2, abs, direction, exp, fract, mix, rgb, saturate, sign, sin, smoothstep,
  vec2,
}
import ../house/stem { Stem, growth_at, shaft_curl, shaft_heading, sprouting_time }
import ../house/thicket { Bush, Thicket }
import ../rules/exchange { Purpose }
import ../rules/frost { Fern, Spot }
import ../rules/night { Night }
import ../rules/warmth { distance_to_line }
import ./stage { Stage, cell_random }

// Times are in ticks.
const melting_time = 10
const dimming_time = 4000
const never_melts = 1e9

const old_frost: Rgb = rgb(0.025, 0.06, 0.17)

table tint(purpose: Purpose) -> Rgb {
  :move     => rgb(0.95, 1.15, 1.45)
  :question => rgb(0.95, 0.6, 1.35)
  :repeat   => rgb(1.3, 1.25, 1.1)
}

const picked_glow: Rgb = rgb(4, 2, 0.25)

table glow(purpose: Purpose) -> Rgb {
  :question => rgb(2.2, 0.9, 4)
  else      => rgb(1.2, 2.6, 4)
}

// A question has a third as many ribs as a move, and makes up for it with longer barbs.
table plumage(purpose: Purpose) -> F32 {
  :question => 3
  else      => 1
}

data Feather {
  from: Vec2,
  at: Vec2,
  heading: Vec2,
  length: F32,
  thickness: F32,
  plumage: F32,
  color: Rgb,
  grown_at: F32,
  melted_at: F32,
}

// One bush's feathers stay on the GPU until its frost changes.
type Batch { revision: Int, feathers: gpu.Buffer<Feather> }

pub type Ferns { batches: Map<Int, Batch> }

pub fn Ferns.new() -> Ferns { Ferns { batches: Map() } }

pub fn Ferns.refresh(edit self, growth: Thicket, tonight: Night) {
  for k, bush in growth.bushes {
    if @batches.get(k)?.revision == bush.revision { continue }
    feathers = gpu.Buffer.of(feathers_of(bush, tonight.spots[k], tonight.now))
    @batches[k] = Batch { revision: bush.revision, feathers }
  }
}

fn feathers_of(bush: Bush, spot: Spot, now: Int) -> List<Feather> {
  var feathers = List<Feather>()
  for fern in spot.ferns {
    add_feathers(edit feathers, bush.stems[fern.message], fern, now)
  }

  feathers
}

fn add_feathers(edit feathers: List<Feather>, shoot: Stem, fern: Fern, now: Int) {
  var from = shoot.root
  for k, rib in fern.ribs {
    progress = shoot.progress_of(fern, k)
    at = shoot.point_at(progress)
    if now - (rib.melted_at else now) < melting_time {
      feathers.push(Feather {
        from,
        at,
        heading: direction(shoot.angle_at(progress)),
        length: shoot.rib_length_at(progress),
        thickness: F32(fern.purpose.force),
        plumage: plumage(fern.purpose),
        color: tint(fern.purpose),
        grown_at: F32(rib.grown_at),
        melted_at: rib.melted_at.map(tick => F32(tick)) else never_melts,
      })
    }

    from = at
  }
}

// `now` is in ticks, and `brightness` is below 1 for frost that's dimmed.
pub fn Ferns.draw(self, edit pass: RenderPass, now: F32, brightness: F32, scene: Stage) {
  for _, batch in @batches {
    pass.draw_quads(
      batch.feathers,
      :alpha,
      feather => feather.quad(),
      (pixel, feather) => feather.color_at(pixel.position_2d(), now, brightness, scene),
    )
  }
}

// The standing ribs of one message, in every room. Those at the picked spot are golden.
fn glowing_feathers(growth: Thicket, tonight: Night, message: Int, picked: Int) -> List<Feather> {
  var glowing = List<Feather>()
  for k, spot in tonight.spots {
    fern = spot.fern_of(message) else continue
    var feathers = List<Feather>()
    add_feathers(edit feathers, growth.bushes[k].stems[message], fern, tonight.now)
    color = if k == picked { picked_glow } else { glow(fern.purpose) }
    for feather in feathers {
      if feather.melted_at == never_melts { glowing.push(Feather { ..feather, color }) }
    }
  }

  glowing
}

pub fn draw_glowing(
  edit pass: RenderPass,
  growth: Thicket,
  tonight: Night,
  message: Int,
  picked: Int,
  now: F32,
  scene: Stage,
) {
  pass.draw_quads(
    gpu.Buffer.of(glowing_feathers(growth, tonight, message, picked)),
    :alpha,
    feather => feather.quad(),
    (pixel, feather) => feather.color.with_alpha(feather.coverage(pixel.position_2d(), now, scene)),
  )
}

fn Feather.quad(self) -> Quad {
  stalk = @at - @from
  margin = 0.3 + (@plumage - 1) * @length * 0.1
  (behind, ahead) = (max(stalk.dot(@heading), 0) + margin, @length * 0.85 + margin)
  Quad {
    center: @at + @heading * ((ahead - behind) / 2),
    across: @heading * ((ahead + behind) / 2),
    down: @heading.perpendicular() * (max(@length * 0.8, abs(stalk.cross(@heading))) + margin),
  }
}

fn Feather.coverage(self, point: Vec2, now: F32, scene: Stage) -> F32 {
  (age, left) = (now - @grown_at, saturate(1 - (now - @melted_at) / melting_time))
  stalk = distance_to_line(point, @from, @from.mix(@at, saturate(age / sprouting_time * 3)))
  left * max(
    scene.line_coverage(stalk, (0.035 + @length * 0.018) * @thickness),
    @vane_coverage(point, @length * growth_at(age) * left, scene),
  )
}

fn Feather.color_at(self, point: Vec2, now: F32, brightness: F32, scene: Stage) -> Rgba {
  age = now - @grown_at

  // A rib flashes as it sprouts, and then slowly sinks back among the older frost.
  freshness = 1 / (1 + age / (dimming_time * @thickness))
  silver = old_frost.mix(@color, freshness * freshness)
  flash = @color * (exp(-age / 14) * 4 + glitter(point, scene))
  lit = silver * (scene.light_at(point) * 0.45 + 0.75) + flash
  (lit * brightness).with_alpha(@coverage(point, now, scene) * mix(0.75, 1, freshness))
}

// The two vanes are mirror images, which sweep forward from the stem.
fn Feather.vane_coverage(self, point: Vec2, length: F32, scene: Stage) -> F32 {
  offset = point - @at
  local =
    vec2(offset.dot(@heading), abs(offset.cross(@heading))).rotate(shaft_heading * vec2(1, -1))
  progress = local.x / (length + 0.001)
  if not (0 < progress < 1) { return 0 }

  aside = local.y + progress * progress * length * shaft_curl
  shaft = scene.line_coverage(abs(aside), 0.06 * (1 - progress * 0.8) * @thickness)

  comb = (local.x - abs(aside) * 0.8) * 4
  luck = cell_random(vec2(comb, sign(aside) + @at.x * 9))
  barb_length = (0.1 + length * 0.11) * (0.6 + luck * 0.7) * min(progress * 4, (1 - progress) * 1.5)
  taper = saturate(1 - abs(aside) / (barb_length * @plumage + 0.001))
  barbs = scene.line_coverage(abs(fract(comb) - 0.5) / 5, 0.05 * taper * @thickness)
  max(shaft, barbs * 0.75 + taper * 0.05)
}

fn glitter(point: Vec2, scene: Stage) -> F32 {
  luck = cell_random(point * 2)
  facet = smoothstep(0.5, 0.1, ((point * 2).map(fract) - 0.5).length())
  facet * smoothstep(0.96, 1, luck) * smoothstep(0.8, 1, sin(scene.time * 1.1 + luck * 900)) * 4
}
