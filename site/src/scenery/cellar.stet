// The boiler and its caretaker, who is drawn at the origin that cast.stet gives him.
import shading { Vec2, cos, direction, fract, noise, random, sin, vec2 }
import ../draw/sketch { Sketch }
import ../house/rooms { firebox }
import ./figure { Look, Mood, Pose, add_person }
import ./props { add_lantern, wood }
import ./shell { flue }

const iron = 0x6c6c7c
const brass = 0xd8a858

pub fn add_boiler(edit pen: Sketch, blaze: F32, time: F32) {
  pen.move_to(firebox + vec2(sin(time * 40) * 0.08 * blaze, 0))
  pen.box(-5.6, 3, -3.6, 11.3, 0x505060)
  pen.box(2.5, 3, 3.5, 8, iron)
  pen.box(-6, -3.3, 6, 0, 0x50505c)
  pen.line([vec2(-3, 1.7), vec2(3, 1.7)], 4.2, iron)
  for x in [F32(-3.4), 3.4] { pen.box(x - 0.3, -2.5, x + 0.3, 5.9, brass) }

  gauge = vec2(0, 3.8)
  pen.dot(gauge, 1.35, brass)
  pen.dot(gauge, 1.05, 0xf8f4e8)
  pen.limb(gauge, gauge + direction(3.7 - blaze * 3.4) * 0.9, 0.16, 0.05, 0xc02820)

  pen.box(-2.3, -1.7, 2.3, 1.7, 0x18141c)
  pen.box(-2, -1.4, 2, 1.4, 0xff8028)
  pen.shine(4 + noise(vec2(time * 8, 0)) * 5, blaze)
  for bar in -2..=2 {
    pen.box(F32(bar) - 0.16, -1.7, F32(bar) + 0.16, 1.7, 0x40404c)
  }

  pen.move_to(flue)
  for k in 0..8 {
    age = fract(time * 0.2 + F32(k) / 8)
    pen.puff(vec2(-1 - age * age * 22, age * 4), 1 + age * 4, 0xb0b0c0, blaze * (1 - age) * 0.7)
  }
}

// He heaves on his wrench all night, and waves it when the fire catches.
pub fn add_caretaker(edit pen: Sketch, mood: Mood, blaze: F32) {
  add_lantern(edit pen, vec2(-3.5, 0), mood.time, 17)
  add_coal(edit pen, -24)

  nut = vec2(6, 5.6)
  grip = (nut + direction(2.7 + sin(mood.time * 2) * 0.3) * 2.8).mix(vec2(3.3, 10), blaze)
  jaws = nut.mix(grip + direction(1 + sin(mood.time * 9) * 0.4) * 2.8, blaze)
  pen.limb(grip, jaws, 0.2, 0.42, 0xd0d4e0)
  look = Look {
    coat: 0x607cb0,
    wool: 0xa07850,
    skin: 0xd09870,
    hair: 0x585050,
    headwear: :flat_cap,
    has_beard: true,
  }

  pose = Pose {
    neck: vec2(0.9 - blaze, 8.7),
    near_hand: grip,
    far_hand: vec2(3, 5.6),
    far_foot: vec2(-1.4, 0.4),
  }

  add_person(edit pen, look, pose, mood)
}

fn add_coal(edit pen: Sketch, x: F32) {
  for lump in 0..28 {
    height = F32(27 - lump) / 7
    across = (random(lump) - 0.5) * (12 - height * 2.7)
    pen.dot(vec2(x + across, 0.9 + height * 0.8), 0.9 + random(lump + 50) * 0.3, 0x484854)
  }
}

// This goes round once for each of the mouse's runs there and back.
fn errand_at(time: F32) -> F32 { time * 0.35 + sin(time * 2.1) * 0.16 }

// Where the mouse is, from the middle of its run.
pub fn mouse_offset(time: F32) -> Vec2 { vec2(sin(errand_at(time)) * 11, 0) }

pub fn add_mouse(edit pen: Sketch, mood: Mood) {
  for x in [F32(14), 19.2, 31] {
    pen.oval(vec2(x, 3), 2.6, 3, wood)
    pen.box(x - 2, 0, x + 2, 6, wood)
    for y in [F32(1.1), 4.5] { pen.box(x - 2.25, y, x + 2.25, y + 0.4, 0x40404c) }
  }

  facing: F32 = if cos(errand_at(mood.time)) < 0 { -1 } else { 1 }
  pen.move_to(pen.in_world(mouse_offset(mood.time)), facing)
  pen.line([vec2(-0.8, 0.4), vec2(-1.8, 0.3), vec2(-2.6, 0.9)], 0.08, 0xf0c0c0)
  pen.limb(vec2(-0.3, 0.7), vec2(1.3, 0.4), 0.7, 0.15, 0xe8dcd0)
  pen.dot(vec2(0.45, 1.25), 0.38, 0xffb8b0)
  pen.dot(vec2(0.85, 0.62), 0.09, 0x201820)
  figure.add_heart(edit pen, vec2(0, 2), mood)
}
