// The chess pieces. Each outline is drawn in a square that's one unit wide and centered on the
// origin.
import gpu
import graphics { RenderPass }
import shading { Quad, Rgba, Vec2, abs, mix, rgb, vec2 }
import ../chess/board { Kind, Piece }
import ../rules/warmth { distance_to_line, fraction_along }
import ./stage { Stage, box_distance }

pub data Chessman { piece: Piece, at: Vec2, size: F32 }

pub fn draw(edit pass: RenderPass, men: [Chessman], scene: Stage) {
  pass.draw_quads(
    gpu.Buffer.of(men),
    :alpha,
    man => Quad.square(man.at, man.size * 0.55),
    (pixel, man) => man.color_at(pixel.position_2d(), scene),
  )
}

fn Chessman.color_at(self, point: Vec2, scene: Stage) -> Rgba {
  distance = outline(@piece.kind, (point - @at) / @size) * @size
  ink = rgb(0.008, 0.005, 0.008)
  wood = if @piece.side == :white { rgb(1.05, 0.95, 0.75) } else { ink }
  rim = if @piece.side == :white { 0.05 * @size } else { 0.02 * @size }
  ink.mix(wood, scene.coverage(distance)).with_alpha(scene.coverage(distance - rim))
}

// How far a point is outside a piece.
pub fn outline(kind: Kind, at: Vec2) -> F32 {
  mirrored = vec2(abs(at.x), at.y)
  base = box_distance(at - vec2(0, 0.34), vec2(if kind == :pawn { 0.2 } else { 0.27 }, 0.05), 0.03)
  min(base, match kind {
    :pawn => min(disk(at, vec2(0, -0.09), 0.125), taper(at, vec2(0, 0), vec2(0, 0.25), 0.04, 0.13))
    :knight => knight(at)
    :bishop => bishop(at)
    :rook => rook(mirrored)
    :queen => queen(mirrored)
    :king => king(mirrored)
  })
}

fn knight(at: Vec2) -> F32 {
  neck = taper(at, vec2(0.08, -0.14), vec2(0.05, 0.2), 0.14, 0.18)
  muzzle = taper(at, vec2(0, -0.19), vec2(-0.26, -0.02), 0.12, 0.065)
  min(min(neck, muzzle), taper(at, vec2(0.02, -0.25), vec2(-0.02, -0.38), 0.06, 0.015))
}

fn bishop(at: Vec2) -> F32 {
  miter = taper(at, vec2(0, -0.38), vec2(0, -0.08), 0.02, 0.16)
  slit = distance_to_line(at, vec2(0, -0.1), vec2(0.14, -0.26)) - 0.03
  min(max(miter, -slit), taper(at, vec2(0, 0.05), vec2(0, 0.27), 0.05, 0.11))
}

fn rook(at: Vec2) -> F32 {
  notch = box_distance(at - vec2(0.095, -0.32), vec2(0.04, 0.09))
  battlements = max(box_distance(at - vec2(0, -0.22), vec2(0.23, 0.1)), -notch)
  min(battlements, box_distance(at - vec2(0, 0.08), vec2(0.155, 0.24)))
}

fn queen(at: Vec2) -> F32 {
  inner = min(
    taper(at, vec2(0.12, -0.34), vec2(0.02, 0.2), 0.015, 0.11),
    disk(at, vec2(0.12, -0.36), 0.055),
  )
  outer = min(
    taper(at, vec2(0.33, -0.22), vec2(0.1, 0.22), 0.015, 0.1),
    disk(at, vec2(0.34, -0.24), 0.055),
  )
  min(inner, outer)
}

fn king(at: Vec2) -> F32 {
  upright = box_distance(at - vec2(0, -0.22), vec2(0.04, 0.22))
  cross = min(upright, box_distance(at - vec2(0, -0.31), vec2(0.13, 0.04)))
  min(cross, taper(at, vec2(0.17, 0), vec2(0.08, 0.23), 0.15, 0.1))
}

fn disk(at: Vec2, center: Vec2, radius: F32) -> F32 { (at - center).length() - radius }

fn taper(at: Vec2, from: Vec2, to: Vec2, first_radius: F32, last_radius: F32) -> F32 {
  distance_to_line(at, from, to) - mix(first_radius, last_radius, fraction_along(at, from, to))
}
