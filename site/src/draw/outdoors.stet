// The night outside: the moon, the town, the street and the falling snow.
import shading { Rgb, Vec2, exp, fract, noise, rgb, sin, smoothstep, step, vec2 }
import ../house/rooms { street }
import ./stage { Stage, box_distance, cell_random }

const moon: Vec2 = vec2(152, 5)
const snow_color: Rgb = rgb(0.42, 0.52, 0.74)

pub fn color_at(at: Vec2, scene: Stage) -> Rgb {
  drift = street - 0.6 - noise(vec2(at.x * 0.13, 3)) * 1.8
  if at.y > drift + 1 { return ground(at) }

  var color = sky(at, scene)
  color = with_town(color, at, scene, 9, 44, rgb(0.02, 0.034, 0.085))
  color = with_town(color, at, scene, 14, 60, rgb(0.009, 0.016, 0.045))
  color.mix(snow_color, snowfall(at, scene)).mix(ground(at), scene.coverage(drift - at.y))
}

fn sky(at: Vec2, scene: Stage) -> Rgb {
  from_moon = (at - moon).length()
  wind = vec2(scene.time * 0.012, 0)
  cloud = noise(at * vec2(0.025, 0.11) + wind) * 0.7 + noise(at * vec2(0.08, 0.3) + wind * 2) * 0.3
  halo = exp(-from_moon * 0.07) * (0.25 + cloud * 0.5) + smoothstep(0.5, 0.9, cloud) * 0.035
  air = rgb(0.004, 0.008, 0.03).mix(rgb(0.04, 0.06, 0.15), smoothstep(-15, 65, at.y))
  face = rgb(1.2, 1.2, 1.05) * (1 - 0.35 * smoothstep(0.4, 0.75, noise(at * 0.55)))
  (air + rgb(0.2, 0.3, 0.55) * (halo + stars(at, scene))).mix(face, scene.coverage(from_moon - 3.8))
}

fn stars(at: Vec2, scene: Stage) -> F32 {
  luck = cell_random(at / 4)
  center = vec2(fract(luck * 31), fract(luck * 77)) * 0.8 + 0.1
  distance = ((at / 4).map(fract) - center).length() * 4
  smoothstep(0.1 + scene.pixel, 0, distance) * luck.powi(4)
    * (2.2 + sin(scene.time * 1.5 + luck * 400))
}

// Puts a row of gabled houses in front of a color. A few of their windows are lit.
fn with_town(behind: Rgb, at: Vec2, scene: Stage, width: F32, skyline: F32, wall: Rgb) -> Rgb {
  gable = (fract(at.x / width) - 0.5).abs() * width * 0.5
  roof = skyline + (cell_random(vec2(at.x / width, width)) - 0.5) * 18 + gable
  panes = vec2(at.x / width * 4, at.y / width * 3)
  window = scene.coverage(box_distance(panes.map(fract) - 0.5, vec2(0.15, 0.2)) * width / 4)
  is_lit = step(0.86, cell_random(panes)) * smoothstep(2, 4, at.y - roof)
  front = wall.mix(rgb(0.6, 0.3, 0.08), window * is_lit) * (1 - window * 0.35)
  behind.mix(
    front.mix(snow_color * 0.25, scene.coverage(at.y - roof - 0.7)),
    scene.coverage(roof - at.y),
  )
}

fn ground(at: Vec2) -> Rgb {
  earth = rgb(0.006, 0.008, 0.018) * (0.7 + noise(at * vec2(0.15, 0.7)) * 0.6)
  depth = at.y - street + noise(vec2(at.x * 0.3, 0)) * 0.7
  (snow_color * (0.55 - smoothstep(-2, 2, depth) * 0.35)).mix(earth, smoothstep(1.6, 2, depth))
}

// How much of the view is hidden by flakes, which fall in three layers.
pub fn snowfall(at: Vec2, scene: Stage) -> F32 {
  var hidden: F32 = 0
  for layer in 1..=3 {
    nearness = F32(layer)
    spacing = 2 + nearness * 2
    sway = sin(at.y * 0.15 + scene.time * 0.5 + nearness * 2)
    cells = (at + vec2(scene.time * 0.6 + sway, -scene.time * (1 + nearness))) / spacing
    luck = cell_random(cells)
    distance = (cells.map(fract) - vec2(luck, fract(luck * 53)) * 0.8 - 0.1).length() * spacing
    hidden += smoothstep(0.08 * nearness + scene.pixel, 0.03 * nearness, distance) * 0.3 * nearness
  }

  min(hidden, 1)
}
