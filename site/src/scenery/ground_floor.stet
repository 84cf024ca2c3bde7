// Osip's neighbors at street level. Each is drawn around the origin that cast.stet gives them.
import shading { direction, rgb, sin, vec2 }
import ../draw/sketch { Sketch, sides }
import ./figure { Look, Mood, Pose, add_head, add_person }
import ./props { add_books, add_candle, add_music, add_table, wood }

// They should be asleep, but they're in a tent of blankets with a torch.
pub fn add_children(edit pen: Sketch, mood: Mood) {
  add_books(edit pen, vec2(10, 0), 3)
  pen.cast_light(vec2(0, 2), rgb(0.8, 0.5, 0.15), 12)
  for side in sides { pen.line([vec2(side * 7, 0), vec2(-side, 12)], 0.18, wood) }
  for band in 0..6 {
    (low, high) = (F32(band) * 1.75, F32(band + 1) * 1.75)
    pen.plank(
      vec2(0, low),
      vec2(0, high),
      7 - low / 1.5,
      7 - high / 1.5,
      if band % 2 == 0 { 0xd85848 } else { 0xc8a078 },
    )
  }

  pen.plank(vec2(0, 0), vec2(0, 8), 4.4, 0, 0xb86828)
  pen.shine(1.1 + sin(mood.time * 1.3) * 0.2)

  middle = pen.in_world(vec2(0, 0))
  for facing in sides {
    pen.move_to(middle - vec2(facing * 1.7, 0), facing, 0.68 + facing * 0.05)
    color: u32 = if facing > 0 { 0x5890d0 } else { 0x68b070 }
    look = Look { coat: color, wool: color, skin: 0xd09870, headwear: :bobble_hat }
    pen.oval(vec2(0, 1.9), 1.8, 2, color)
    add_head(edit pen, look, vec2(0.2, 4.6 + sin(mood.time * 2 + facing) * 0.15), -0.3, false, mood)
  }
}

// An old couple waltz to keep warm.
pub fn add_dancers(edit pen: Sketch, mood: Mood) {
  add_table(edit pen, -8, 1.8)
  pen.box(-9.4, 5, -6.6, 6.2, 0x68402c)
  pen.line([vec2(-9, 6.2), vec2(-9.1, 7.4), vec2(-8.4, 8)], 0.2, 0xf0c060)
  pen.plank(vec2(-8.5, 7.9), vec2(-6.5, 9.2), 0.25, 1.5, 0xf0c060)
  add_music(edit pen, vec2(-6, 10), mood.time, 1)
  add_candle(edit pen, vec2(6.2, 0), mood.time, reach: 15)

  her = Look { coat: 0xd878a0, wool: 0xf8f0e0, hair: 0xe0e0e8, headwear: :bun }
  him = Look { coat: 0x9098a0, wool: 0xc05040, skin: 0xd8a078, hair: 0xd0d0d0, headwear: :flat_cap }
  middle = pen.in_world(vec2(sin(mood.time * 0.8) * 1.6, 0))
  for facing in sides {
    look = if facing > 0 { him } else { her }
    pen.move_to(middle - vec2(facing * 2, 0), facing)
    neck =
      vec2(0, 4.9) + direction(1.62 + sin(mood.time * 1.6) * 0.14 * facing) * (3.9 + facing * 0.3)
    pose = Pose { neck, near_hand: vec2(2, 6.6), far_hand: vec2(3, 6), has_eyes_shut: true }
    add_person(edit pen, look, pose.walking(mood.time * 3.2 * facing), Mood {
      ..mood,
      alertness: 0,
    })
  }
}

// There's no hot water, but the tub keeps the drafts off.
pub fn add_reader(edit pen: Sketch, mood: Mood) {
  look = Look {
    coat: 0x90a858,
    wool: 0xe07050,
    hair: 0x885030,
    headwear: :nightcap,
    has_beard: true,
  }

  pose = Pose {
    hip: vec2(-1.2, 2.7),
    neck: vec2(-2.8, 6.4),
    near_hand: vec2(0.2, 6),
    far_hand: vec2(0.5, 6.4),
    near_foot: vec2(3, 5.2 + sin(mood.time * 3) * 0.15),
    far_foot: vec2(3.4, 5),
    gaze: -0.15,
  }

  add_person(edit pen, look, pose, mood)
  pen.plank(vec2(0.3, 5.9), vec2(1.1, 8), 0.45, 0.45, 0xc04840)
  for x in [F32(-3), 3] {
    pen.limb(vec2(x, 1.4), vec2(x * 1.15, 0.25), 0.5, 0.25, 0xe0b050)
  }

  pen.line([vec2(-2.7, 2.7), vec2(2.7, 2.7)], 1.9, 0xe0e8f0)
  pen.line([vec2(-4.6, 4.3), vec2(4.6, 4.3)], 0.42, 0xf8f8ff)
  add_candle(edit pen, vec2(4.5, 4.7), mood.time, reach: 10)
}
