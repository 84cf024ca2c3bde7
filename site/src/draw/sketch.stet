// Flat shapes, like cut paper, from which the house, its furniture and its people are put together.
import gpu
import graphics { RenderPass }
import shading { Quad, Rgb, Rgba, Vec2, mix, smoothstep, srgb, vec2 }
import ../house/rooms { room_at }
import ../rules/warmth { distance_to_line, fraction_along }
import ./lighting { Lamp }
import ./stage { Stage }

// For drawing a pair of things, one on each side.
pub const sides: [F32; 2] = [-1, 1]

// A limb has round ends and a plank has square ones. A puff is a circle that fades toward its edge,
// and a ring is one whose middle is cut out to its second radius.
type Form = limb | plank | oval | puff | ring

// Each form runs from one point to another, and has a radius at each. A shape with a `glow` gives
// out that much light of its own, in place of the room's.
pub type Shape {
  form: Form,
  pub readonly from: Vec2,
  to: Vec2,
  radii: Vec2,
  pub readonly color: Rgb,
  opacity: F32,
  glow: F32,
}

// Shapes are given in a figure's own units, with x forward and y up from its origin. Colors are
// written as in CSS.
pub type Sketch {
  pub readonly shapes: List<Shape> = [],
  pub readonly lamps: List<Lamp> = [],
  origin: Vec2 = Vec2.zero(),
  facing: F32 = 1,
  scale: F32 = 1,
}

pub fn Sketch.new() -> Sketch { Sketch {} }

// `facing` is 1 for a figure that looks to the right, and -1 for one that looks to the left.
pub fn Sketch.move_to(edit self, origin: Vec2, facing: F32 = 1, scale: F32 = 1) {
  (@origin, @facing, @scale) = (origin, facing, scale)
}

pub fn Sketch.in_world(self, point: Vec2) -> Vec2 { @origin + point * vec2(@facing, -1) * @scale }

fn Sketch.add(edit self, form: Form, from: Vec2, to: Vec2, radii: Vec2, color: u32) {
  @shapes.push(Shape {
    form,
    from: @in_world(from),
    to: @in_world(to),
    radii: radii * @scale,
    color: srgb(color),
    opacity: 1,
    glow: 0,
  })
}

pub fn Sketch.limb(
  edit self,
  from: Vec2,
  to: Vec2,
  first_radius: F32,
  last_radius: F32,
  color: u32,
) {
  @add(:limb, from, to, vec2(first_radius, last_radius), color)
}

pub fn Sketch.plank(
  edit self,
  from: Vec2,
  to: Vec2,
  first_radius: F32,
  last_radius: F32,
  color: u32,
) {
  @add(:plank, from, to, vec2(first_radius, last_radius), color)
}

pub fn Sketch.line(edit self, points: [Vec2], radius: F32, color: u32) {
  for k in 1..points.size { @limb(points[k - 1], points[k], radius, radius, color) }
}

pub fn Sketch.dot(edit self, center: Vec2, radius: F32, color: u32) {
  @limb(center, center, radius, radius, color)
}

pub fn Sketch.box(edit self, left: F32, bottom: F32, right: F32, top: F32, color: u32) {
  (middle, radius) = ((left + right) / 2, (right - left) / 2)
  @plank(vec2(middle, bottom), vec2(middle, top), radius, radius, color)
}

pub fn Sketch.oval(edit self, center: Vec2, half_width: F32, half_height: F32, color: u32) {
  across = vec2(half_width, 0)
  @add(:oval, center - across, center + across, vec2(half_height, half_height), color)
}

pub fn Sketch.puff(edit self, center: Vec2, radius: F32, color: u32, opacity: F32) {
  @add(:puff, center, center, vec2(radius, radius), color)
  @shine(1, opacity)
}

pub fn Sketch.ring(edit self, center: Vec2, radius: F32, width: F32, color: u32) {
  @add(:ring, center, center, vec2(radius + width, radius), color)
}

// Makes the last `count` shapes give out their own light.
pub fn Sketch.shine(edit self, glow: F32, opacity: F32 = 1, count: Size = 1) {
  for edit shape in @shapes.last_items(count) { (shape.glow, shape.opacity) = (glow, opacity) }
}

// Lights the room that a point is in.
pub fn Sketch.cast_light(edit self, point: Vec2, color: Rgb, reach: F32) {
  at = @in_world(point)
  if room_at(at) is some(room) { @lamps.push(Lamp { at, color, reach, area: room.area() }) }
}

pub fn draw(edit pass: RenderPass, shapes: gpu.Buffer<Shape>, scene: Stage) {
  pass.draw_quads(
    shapes,
    :alpha,
    shape => shape.quad(scene),
    (pixel, shape) => shape.color_at(pixel.position_2d(), scene),
  )
}

fn Shape.axis(self) -> Vec2 { (@to - @from).normalize() else vec2(1, 0) }

fn Shape.quad(self, scene: Stage) -> Quad {
  margin = max(@radii.x, @radii.y) + scene.pixel
  Quad {
    center: (@from + @to) / 2,
    across: (@to - @from) / 2
      + @axis() * (if @form is :plank | :oval { scene.pixel } else { margin }),
    down: @axis().perpendicular() * margin,
  }
}

fn Shape.color_at(self, at: Vec2, scene: Stage) -> Rgba {
  distance = @distance_to(at)
  cover = if @form is :puff { smoothstep(0, -@radii.x, distance) } else { scene.coverage(distance) }
  light = if @glow > 0 {
    shading.gray(@glow)
  } else {
    scene.light_at(at) * (0.72 + 0.28 * smoothstep(0, -0.5, distance))
  }

  (@color * light).with_alpha(cover * @opacity)
}

fn Shape.distance_to(self, at: Vec2) -> F32 {
  radius = mix(@radii.x, @radii.y, fraction_along(at, @from, @to))
  (offset, half_length) = (at - (@from + @to) / 2, (@to - @from).length() / 2)
  local = vec2(offset.dot(@axis()), offset.cross(@axis())).abs()
  match @form {
    :limb | :puff => distance_to_line(at, @from, @to) - radius
    :ring => max(offset.length() - @radii.x, @radii.y - offset.length())
    :plank => max(local.x - half_length, local.y - radius)
    :oval => ((local / vec2(half_length, radius)).length() - 1) * min(half_length, radius)
  }
}
