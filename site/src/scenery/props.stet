// Furniture that several rooms have.
import shading { Vec2, noise, vec2 }
import ../draw/lighting { candlelight }
import ../draw/sketch { Sketch, sides }

pub const wood = 0x8a6044

// A chair under someone who's seated at the origin.
pub fn add_chair(edit pen: Sketch, color: u32) {
  pen.line([vec2(-1.8, 0.2), vec2(-1.6, 2.5), vec2(-2.2, 7.6)], 0.3, color)
  pen.line([vec2(-1.6, 2.5), vec2(1.5, 2.5), vec2(1.5, 0.2)], 0.3, color)
}

// Its top is 5 units high.
pub fn add_table(edit pen: Sketch, x: F32, half_width: F32) {
  for side in sides {
    pen.limb(
      vec2(x + side * half_width * 0.7, 4.6),
      vec2(x + side * half_width * 0.9, 0.1),
      0.26,
      0.16,
      wood,
    )
  }

  pen.box(x - half_width, 4.5, x + half_width, 5, wood)
}

pub fn add_candle(edit pen: Sketch, foot: Vec2, time: F32, reach: F32 = 9) {
  pen.box(foot.x - 0.25, foot.y, foot.x + 0.25, foot.y + 1.6, 0xf0e8d0)
  pen.oval(foot + vec2(0, 0.1), 0.7, 0.2, 0xc8a050)
  add_flame(edit pen, foot + vec2(0, 2), time, reach)
}

pub fn add_flame(edit pen: Sketch, at: Vec2, time: F32, reach: F32) {
  draft = vec2(noise(vec2(time * 3, 0)) - 0.5, noise(vec2(time * 5, 7))) * 0.4
  pen.puff(at, 2.6, 0xffa040, 0.22)
  pen.limb(at, at + vec2(0, 0.6) + draft, 0.28, 0.04, 0xffb850)
  pen.shine(7)
  pen.cast_light(at, candlelight, reach)
}

pub fn add_lantern(edit pen: Sketch, foot: Vec2, time: F32, reach: F32) {
  pen.oval(foot + vec2(0, 1.6), 0.95, 1.3, 0xe8c890)
  pen.plank(foot, foot + vec2(0, 0.6), 1, 0.7, 0x584038)
  pen.plank(foot + vec2(0, 2.6), foot + vec2(0, 3.3), 0.9, 0.25, 0x584038)
  add_flame(edit pen, foot + vec2(0, 1.2), time, reach)
}

const bindings: [u32; 3] = [0xb05048, 0x508878, 0xd0b070]

pub fn add_books(edit pen: Sketch, foot: Vec2, count: Int) {
  for k in 0..count {
    corner = foot + vec2(shading.random(k) * 0.7 - 1.6, F32(k) * 0.75)
    pen.box(corner.x, corner.y, corner.x + 2.6, corner.y + 0.75, bindings[k % 3])
  }
}

// Notes that float up and fade.
pub fn add_music(edit pen: Sketch, from: Vec2, time: F32, opacity: F32) {
  for k in 0..2 {
    age = shading.fract(time * 0.3 + F32(k) / 2)
    note = from + vec2(age * 2.5 + shading.sin(age * 8 + F32(k) * 3) * 0.5, age * 5)
    pen.dot(note, 0.33, 0xffd890)
    pen.line([note + vec2(0.26, 0), note + vec2(0.26, 1.3), note + vec2(0.8, 0.9)], 0.08, 0xffd890)
    pen.shine(1.6, opacity * age * (1 - age) * 4, count: 3)
  }
}
