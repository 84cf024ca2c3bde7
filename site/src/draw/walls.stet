// The back wall of each room, with its paper and its window.
import gpu
import graphics { RenderPass }
import shading { Rgb, Vec2, abs, floor, fract, noise, rgb, smoothstep, srgb, vec2 }
import ../house/rooms { Area, Room }
import ./outdoors
import ./stage { Stage, box_distance, cell_random, quad_over }

type Pattern = stripes | diamonds | dots | tiles | bricks

// The last column is how far the window is from the left wall.
table decor(room: Room) -> (u32, Pattern, F32?) {
  :vera                             => (0x5c383e, :diamonds, none)
  :knitter                          => (0x564a6e, :dots, none)
  :stargazer                        => (0x35486e, :dots, 19)
  :sleeper                          => (0x465468, :stripes, 16)
  :nursery                          => (0x40606a, :dots, 22)
  :cellist                          => (0x57435c, :stripes, 22)
  :kitchen                          => (0x47605c, :tiles, 10)
  :vacant                           => (0x454b58, :stripes, 13)
  :children                         => (0x484f78, :diamonds, 23)
  :dancers                          => (0x5e4658, :diamonds, 15)
  :bathroom                         => (0x3f6272, :tiles, none)
  :osip                             => (0x3a5040, :stripes, none)
  :top_landing or :landing or :hall => (0x424a58, :bricks, none)
  :cellar                           => (0x4c4044, :bricks, none)
}

pub data Wall { area: Area, paper: Rgb, pattern: Pattern, window: Vec2? }

pub fn all() -> List<Wall> {
  Room.all.map(room => {
    (paper, pattern, window_x) = decor(room)
    window = window_x.map(x => vec2(room.left + x, room.top + 10.6))
    Wall { area: room.area(), paper: srgb(paper), pattern, window }
  })
}

pub fn draw(edit pass: RenderPass, walls: gpu.Buffer<Wall>, scene: Stage) {
  pass.draw_quads(
    walls,
    :alpha,
    wall => quad_over(wall.area),
    (pixel, wall) => wall.color_at(pixel.position_2d(), scene).opaque(),
  )
}

fn Wall.color_at(self, at: Vec2, scene: Stage) -> Rgb {
  from_edge = -box_distance(at - @area.center, @area.size / 2, 2)
  wear = (0.85 + noise(at * 0.3) * 0.3) * (0.45 + 0.55 * smoothstep(0, 5, from_edge))
  paper = @paper * scene.light_at(at) * (wear * pattern_at(@pattern, at, scene))
  if @window is some(center) { with_window(paper, at, at - center, scene) } else { paper }
}

// How much the pattern lightens or darkens the paper.
fn pattern_at(pattern: Pattern, at: Vec2, scene: Stage) -> F32 {
  staggered = vec2(at.x / 2.6 + floor(at.y / 1.3) / 2, at.y / 1.3)
  in_brick = (staggered.map(fract) - 0.5) * vec2(2.6, 1.3)
  in_square = ((at / 2).map(fract) - 0.5) * 2
  match pattern {
    :stripes => 0.88 + 0.22 * scene.coverage(abs(in_square.x) - 0.4)
    :diamonds => 0.92
      + 0.3 * scene.line_coverage(abs(abs(in_square.x) + abs(fract(at.y / 3) * 2 - 1) - 1), 0.08)
    :dots => 0.92 + 0.35 * scene.coverage(in_brick.length() - 0.22)
    :tiles => 0.7
      + (0.25 + cell_random(at / 2) * 0.15) * scene.coverage(
        box_distance(in_square, vec2(0.93, 0.93), 0.15)
      )
    :bricks => 0.65
      + (0.2 + cell_random(staggered) * 0.3) * scene.coverage(
        box_distance(in_brick, vec2(1.2, 0.56), 0.15)
      )
  }
}

fn with_window(paper: Rgb, at: Vec2, offset: Vec2, scene: Stage) -> Rgb {
  frame = min(
    box_distance(offset, vec2(3.3, 4.4), 0.2),
    box_distance(offset - vec2(0, 4.4), vec2(3.9, 0.3)),
  )
  if frame > scene.pixel { return paper }

  pane = box_distance(vec2(abs(offset.x) - 1.5, abs(offset.y) - 2.02), vec2(1.38, 1.9))
  rime = smoothstep(-0.9, 0.3, pane + (noise(at * 2.5) - 0.5) * 0.7) * 0.3
  night = rgb(0.02, 0.045, 0.14).mix(rgb(0.06, 0.11, 0.27), smoothstep(-4, 4, offset.y))
  glass = night.mix(rgb(0.35, 0.47, 0.72), max(rime, outdoors.snowfall(at * 1.8, scene)))
  woodwork = rgb(0.2, 0.18, 0.17) * scene.light_at(at)
  paper.mix(woodwork, scene.coverage(frame)).mix(glass, scene.coverage(pane))
}
