// The flats on the middle floor. Each is drawn around the origin that cast.stet gives it.
import shading { cos, rgb, sin, smoothstep, vec2 }
import ../draw/sketch { Sketch }
import ./figure { Look, Mood, Pose, add_person, add_vapor, seated }
import ./props { add_candle, add_chair, add_music, add_table, wood }

// He walks the baby up and down.
pub fn add_father(edit pen: Sketch, mood: Mood) {
  add_table(edit pen, 11.5, 1.3)
  add_candle(edit pen, vec2(11.5, 5), mood.time, reach: 14)
  rocking = sin(mood.time * 2) * 0.3
  pen.line([vec2(5.2, 0.6), vec2(6.3, 0.2), vec2(7.7, 0.2), vec2(8.8, 0.6)], 0.2, wood)
  pen.dot(vec2(8 + rocking, 3.2), 1.4, 0xe8e0d8)
  pen.plank(vec2(7, 0.4), vec2(7 + rocking, 3.2), 1.6, 2.4, 0xb88858)

  pacing = mood.time * 0.3
  pen.move_to(pen.in_world(vec2(sin(pacing) * 3.5 - 1, 0)), if cos(pacing) < 0 { -1 } else { 1 })
  arms = vec2(1.9, 6.8 + rocking)
  look = Look { coat: 0xa888c0, wool: 0xe8e8d8, skin: 0xb07850, hair: 0x302428 }
  add_person(
    edit pen,
    look,
    Pose { near_hand: arms - 0.6, far_hand: arms, gaze: -0.4 }.walking(mood.time * 3),
    mood,
  )
  pen.limb(arms - vec2(1, 0), arms + 0.5, 0.6, 0.95, 0xfff0c8)
  pen.dot(arms + 0.65, 0.6, look.skin)
}

// She can't keep time against the knocking, so she rests until it has passed.
pub fn add_cellist(edit pen: Sketch, mood: Mood) {
  add_table(edit pen, 9, 1.4)
  add_candle(edit pen, vec2(9, 5), mood.time, reach: 12)
  add_chair(edit pen, wood)

  playing = 1 - mood.alertness
  bow = vec2(1.1 + sin(mood.time * 2.2) * 0.9 * playing, 4.7)
  look = Look { coat: 0x58a0a8, wool: 0xf0d070, hair: 0xc05830, headwear: :bun }
  pose =
    seated(bow, vec2(2.6, 8.2 + sin(mood.time * 3) * 0.4 * playing), sin(mood.time * 1.1) * 0.3)
  add_person(edit pen, look, Pose { ..pose, has_eyes_shut: true }, mood)

  pen.dot(vec2(3.8, 2.9), 1.9, 0xc86830)
  pen.dot(vec2(3.25, 5.4), 1.45, 0xc86830)
  pen.limb(vec2(4.4, 0), vec2(2.2, 10.3), 0.08, 0.26, 0x402820)
  pen.dot(vec2(2.2, 10.5), 0.45, 0xc86830)
  pen.line([bow, bow + vec2(5.4, -0.5)], 0.08, 0xf0e0c0)
  add_music(edit pen, vec2(5, 7), mood.time, playing)
}

pub fn add_tea_drinker(edit pen: Sketch, mood: Mood) {
  add_stove(edit pen, mood.time)
  add_table(edit pen, 5, 2.4)
  add_candle(edit pen, vec2(6, 5), mood.time)
  add_chair(edit pen, wood)

  cup = vec2(3, 5.6).mix(vec2(2.4, 8), smoothstep(0.4, 0.8, sin(mood.time * 0.6)))
  look = Look {
    coat: 0xe08858,
    wool: 0x78a0d8,
    skin: 0xe8c098,
    hair: 0x282028,
    headwear: :bobble_hat,
  }

  add_person(edit pen, look, seated(cup - vec2(0.6, 0.1), cup), mood)
  pen.plank(cup - vec2(0, 0.5), cup + vec2(0, 0.6), 0.4, 0.6, 0xffffff)
}

fn add_stove(edit pen: Sketch, time: F32) {
  pen.box(8.4, 0, 12.8, 5, 0xc0c0b8)
  pen.box(9.1, 0.9, 12.1, 3.4, 0x383038)
  for x in [F32(9.6), 10.6, 11.6] { pen.dot(vec2(x, 4.2), 0.24, 0x383038) }
  pen.oval(vec2(10.6, 5.2), 1.1, 0.25, 0x4890ff)
  pen.shine(6)
  pen.cast_light(vec2(10.6, 5.2), rgb(0.2, 0.5, 1.2), 4)
  pen.limb(vec2(10, 6.2), vec2(8.8, 7.2), 0.35, 0.18, 0xe05040)
  pen.line([vec2(9.9, 7), vec2(10.1, 8), vec2(11.1, 8), vec2(11.3, 7)], 0.12, 0x383038)
  pen.oval(vec2(10.6, 6.4), 1.35, 1.05, 0xe05040)
  add_vapor(edit pen, vec2(8.7, 7.4), vec2(-1, 4.5), time * 0.5, 0.5)
}

// Nobody lives here, and the furniture is under sheets.
pub fn add_vacant_flat(edit pen: Sketch) {
  sheet: u32 = 0x9aa0b0
  pen.plank(vec2(2, 0), vec2(1.6, 6), 2.2, 1.4, sheet)
  pen.dot(vec2(1.6, 6), 1.4, sheet)
  pen.plank(vec2(4.4, 0), vec2(4.2, 3), 2.8, 2.4, sheet)
  pen.line([vec2(2.6, 3), vec2(5.8, 3)], 0.8, sheet)

  pen.line([vec2(-9.5, 0), vec2(-7, 11), vec2(-4.5, 0)], 0.22, 0xb89878)
  for rung in 1..5 {
    half_width = 2.5 - F32(rung) * 0.5
    pen.box(-7 - half_width, F32(rung) * 2.2, -7 + half_width, F32(rung) * 2.2 + 0.3, 0xb89878)
  }
}
