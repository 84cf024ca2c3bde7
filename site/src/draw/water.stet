// Beads of meltwater, and the icicles that they freeze into.
import gpu
import graphics { RenderPass }
import shading { Quad, Rgba, Vec2, abs, exp, noise, rgb, saturate, sin, smoothstep, vec2 }
import ../house/meltwater { Meltwater }
import ./stage { Stage }

data Spike { root: Vec2, length: F32 }

// A bead leaves a wet streak, which is longer the faster it goes.
data Drop { at: Vec2, radius: F32, streak: F32 }

pub fn draw(edit pass: RenderPass, melt: Meltwater, scene: Stage) {
  var spikes = List<Spike>(), drops = List<Drop>()
  for strip in melt.runnels {
    for icicle in strip.icicles {
      if icicle.drops > 0 {
        spikes.push(Spike { root: vec2(strip.x, icicle.y), length: icicle.length() })
      }
    }

    for bead in strip.beads {
      radius = 0.24 * F32(min(bead.drops, 12)).cbrt()
      drops.push(Drop { at: vec2(strip.x, bead.y), radius, streak: 0.6 + bead.speed * 0.35 })
    }
  }

  pass.draw_quads(
    gpu.Buffer.of(spikes),
    :alpha,
    spike => Quad.rectangle(spike.root + vec2(0, spike.length / 2), vec2(2, spike.length), 0),
    (pixel, spike) => spike.color_at(pixel.position_2d(), scene),
  )
  pass.draw_quads(
    gpu.Buffer.of(drops),
    :alpha,
    drop => Quad.stroke(drop.at - vec2(0, drop.streak), drop.at, 1.1),
    (pixel, drop) => drop.color_at(pixel.position_2d(), scene),
  )
}

fn Spike.color_at(self, point: Vec2, scene: Stage) -> Rgba {
  offset = point - @root
  left = saturate(1 - offset.y / @length)
  ripple = 1 + sin(offset.y * 5 + @root.x * 17) * 0.09
  radius = (0.26 + @length * 0.06) * (left * 0.7 + left.powi(5) * 0.5) * ripple + 0.001
  across = offset.x / radius
  gleam = exp(-((across + 0.35) * 2.6).powi(2)) * (0.9 + noise(point * vec2(3, 1.2)) * 1.4)
  ice = rgb(0.08, 0.3, 0.55).mix(rgb(0.01, 0.05, 0.16), smoothstep(0.3, 1, across))
  color = ice + (rgb(0.6, 0.85, 1) + scene.light_at(point) * 0.3) * gleam
  color.with_alpha(scene.line_coverage(abs(offset.x), radius) * 0.95)
}

fn Drop.color_at(self, point: Vec2, scene: Stage) -> Rgba {
  wander = (noise(vec2(@at.x * 5, point.y * 0.4)) - 0.5) * 0.9
  offset = point - @at - vec2(wander, 0)
  wetness = if offset.y < 0 { saturate(1 + offset.y / @streak) } else { 0 }
  streak = scene.line_coverage(abs(offset.x), @radius * (0.3 + 0.6 * wetness.powi(6))) * wetness
  body = scene.coverage(offset.length() - @radius)
  glint = smoothstep(0.7, 0.1, (offset / @radius + 0.25).length())
  color = rgb(0.1, 0.42, 0.8) + (scene.light_at(point) + 1.6) * glint
  color.with_alpha(max(body, streak * 0.8))
}
