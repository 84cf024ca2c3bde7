// The pipes, their rime, and the knocks that shiver along them.
import gpu
import graphics { RenderPass }
import shading {
  Quad, Rgb, Rgba, Vec2, abs, exp, fract, mix, noise, rgb, saturate, sign, sin, smoothstep, vec2,
}
import ../house/pipework { is_main_link, pipes, place_of, radius_of }
import ../house/skin { Skin }
import ../rules/exchange { Exchange, Purpose }
import ./stage { Stage, cell_random }

const copper: Rgb = rgb(0.62, 0.22, 0.08)
const iron: Rgb = rgb(0.14, 0.16, 0.2)
const rime_color: Rgb = rgb(0.42, 0.56, 0.8)
const longest_needle = 1.7

pub table knock_color(purpose: Purpose) -> Rgb {
  :move     => rgb(0.55, 0.9, 1.4)
  :question => rgb(1.1, 0.5, 1.5)
  :repeat   => rgb(1.5, 1.3, 0.8)
}

// One length of pipe. `shivers` and `rime` have a value for each end.
data Link { from: Vec2, to: Vec2, shivers: Vec2, rime: Vec2, radius: F32, metal: Rgb }

// The front of a knock, which spreads a little way into the air on each side of the pipe.
data Front { at: Vec2, heading: Vec2 }

pub fn draw(edit pass: RenderPass, surface: Skin, talk: Exchange, phase: F32, scene: Stage) {
  flash = knock_color(talk.purpose)
  pass.draw_quads(
    gpu.Buffer.of(links(surface, phase)),
    :alpha,
    link => link.quad(),
    (pixel, link) => link.color_at(pixel.position_2d(), pixel.uv.x, flash, scene),
  )

  size = 1.4 + F32(talk.purpose.force) * 0.9
  pass.draw_quads(
    gpu.Buffer.of(fronts(talk, phase)),
    :add,
    front => Quad {
      center: front.at,
      across: front.heading * size,
      down: front.heading.perpendicular() * size,
    },
    (pixel, _) => flash.with_alpha(ripples(pixel.uv * 2 - 1)),
  )
}

fn links(surface: Skin, phase: F32) -> List<Link> {
  List.filled_by(pipes.links.size, k => {
    (a, b) = pipes.links[k]
    (first, last) = (surface.patches[a], surface.patches[b])
    Link {
      from: place_of(a),
      to: place_of(b),
      shivers: vec2(first.shiver(phase), last.shiver(phase)),
      rime: vec2(first.rime, last.rime),
      radius: radius_of(k),
      metal: if is_main_link[k] { copper } else { iron },
    }
  })
}

fn fronts(talk: Exchange, phase: F32) -> List<Front> {
  var found = List<Front>()
  for joint, way_in in talk.signal.route.approaches {
    if talk.signal.is_ringing(joint) and way_in is some(approach) {
      (from, to) = (place_of(approach.from), place_of(joint))
      found.push(Front { at: from.mix(to, phase), heading: (to - from).normalize_or_zero() })
    }
  }

  found
}

fn ripples(at: Vec2) -> F32 {
  radius = (at + vec2(0.7, 0)).length()
  arcs = exp(-((radius - 1.1) * 14).powi(2)) + exp(-((radius - 0.75) * 14).powi(2)) * 0.5
  arcs * smoothstep(0.95, 0.2, abs(at.y)) * smoothstep(-0.6, -0.1, at.x)
}

fn Link.quad(self) -> Quad {
  across = (@to - @from) / 2
  Quad { center: @from + across, across, down: across.perpendicular() * (longest_needle + 0.8) }
}

fn Link.color_at(self, at: Vec2, progress: F32, flash: Rgb, scene: Stage) -> Rgba {
  // The axis always points right or down, so that the needles line up from one link to the next.
  axis = (@to - @from).abs().normalize_or_zero()
  shiver = mix(@shivers.x, @shivers.y, progress)
  along = at.dot(axis)
  across =
    (at - @from).dot(vec2(axis.y, axis.x)) + sin(along * 2.6 + scene.time * 40) * shiver * 0.25

  roundness = saturate(1 - (across / @radius).powi(2))
  gleam = exp(-((across / @radius + 0.4) * 4).powi(2))
  metal = @metal * (scene.light_at(at) * 0.5 + 0.25) * (0.25 + roundness * 0.7 + gleam * 0.9)
  body = scene.coverage(abs(across) - @radius)
  fur = needles(along, abs(across) - @radius, sign(across), mix(@rime.x, @rime.y, progress), scene)
  (rime_color.mix(metal, body) + flash * (shiver * shiver * 2.2)).with_alpha(max(body, fur))
}

// Rime grows in two overlapping rows of little fans.
fn needles(along: F32, height: F32, side: F32, rime: F32, scene: Stage) -> F32 {
  var cover: F32 = 0
  for row in 0..2 {
    fans = along / 2.4 + F32(row) / 2
    luck = cell_random(vec2(fans, side * 3 + F32(row)))
    offset = vec2((fract(fans) - 0.5) * 2.4, max(height, 0) + 0.3)
    (angle, distance) = (offset.x.atan2(offset.y), offset.length())
    length = longest_needle * rime * (0.45 + 0.7 * luck * luck) * (1 - abs(angle) * 0.35)
    taper = saturate(1 - distance / (length + 0.001))
    off_needle = abs(fract(angle * 3.2 + luck) - 0.5) / 3.2 * distance
    cover = max(cover, scene.line_coverage(off_needle, 0.08 * taper) * 0.7 + taper * 0.35)
  }

  cover
}
