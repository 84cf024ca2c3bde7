// Vera's neighbors under the roof. Each is drawn around the origin that cast.stet gives them.
import shading { direction, fract, rgb, sin, vec2 }
import ../draw/sketch { Sketch, sides }
import ./figure { Look, Mood, Pose, add_heart, add_person, seated }
import ./props { add_books, add_candle, add_chair, add_lantern, wood }

// She began a scarf when the heat went off, and hasn't known where to stop.
pub fn add_knitter(edit pen: Sketch, mood: Mood) {
  pen.box(6.9, 6.6, 9.3, 7, wood)
  add_candle(edit pen, vec2(8, 7), mood.time, reach: 11)
  add_chair(edit pen, wood)

  hand = vec2(2.3, 5.9) + direction(mood.time * 6) * 0.25
  look = Look { coat: 0x70a088, wool: 0xd8a8c8, skin: 0xb88060, hair: 0xe0e0e8, headwear: :bun }
  add_person(
    edit pen,
    look,
    Pose { ..seated(hand, vec2(3.4, 6), sin(mood.time) * 0.4), gaze: -0.3 },
    mood,
  )

  var edge = vec2(3.2, 6)
  for stripe in 0..12 {
    next = edge + direction(if stripe < 6 { -1.4 } else { sin(F32(stripe) * 2) * 0.3 }) * 0.9
    pen.line([edge, next], 0.55, if stripe % 2 == 0 { 0xe05858 } else { 0xf0e0c0 })
    edge = next
  }

  pen.line([hand, vec2(4.4, 7.3)], 0.08, 0xffffff)
  pen.line([vec2(3.6, 5.9), hand + vec2(0.2, 1.7)], 0.08, 0xffffff)
}

// The cat sits on the banister, and lashes its tail at the knocks.
pub fn add_cat(edit pen: Sketch, mood: Mood) {
  fur: u32 = 0xffa858
  pen.cast_light(vec2(0, 9), rgb(0.5, 0.4, 0.3), 7)
  swing = sin(mood.time * 1.5) * 0.6 + sin(mood.time * 7) * mood.alertness * 0.6
  pen.line(
    [vec2(-1, 5), vec2(-1.6, 3.6), vec2(-1.6 + swing * 0.5, 2.4), vec2(-1.4 + swing * 1.4, 1.5)],
    0.28,
    fur,
  )
  pen.limb(vec2(0, 5.9), vec2(0.4, 7.3), 1.35, 0.85, fur)

  head = vec2(0.5, 8.2 + mood.alertness * 0.4)
  for side in sides {
    pen.plank(head + vec2(side * 0.55, 0.3), head + vec2(side * 0.9, 1.6), 0.55, 0, fur)
  }

  pen.oval(head, 1.2, 1, fur)
  for side in sides {
    pen.oval(head + vec2(side * 0.45, 0.1), 0.2, 0.24 - mood.comfort * 0.19, 0x1c3018)
  }

  pen.dot(head - vec2(0, 0.3), 0.14, 0xd05060)
  add_heart(edit pen, head + vec2(0, 2), mood)
}

pub fn add_stargazer(edit pen: Sketch, mood: Mood) {
  add_books(edit pen, vec2(-8, 0), 7)
  add_lantern(edit pen, vec2(-3.8, 0), mood.time, 11)

  (mount, aim) = (vec2(5.5, 10.6), direction(0.3 + sin(mood.time * 0.3) * 0.07))
  for x in [F32(3.2), 5.8, 8] { pen.line([mount, vec2(x, 0)], 0.18, wood) }
  pen.plank(mount - aim * 3, mount, 0.3, 0.45, 0xf0c060)
  pen.plank(mount - aim, mount + aim * 4, 0.7, 0.9, 0xf0c060)

  look = Look { coat: 0xe8b848, wool: 0x58b0b0, headwear: :bobble_hat }
  pose = Pose { neck: vec2(0.9, 8.2), near_hand: vec2(3.8, 9.4), far_hand: vec2(1.5, 5), gaze: 0.1 }
  add_person(edit pen, look, pose, mood)
}

// He sits up and shakes his fist whenever a move goes by.
pub fn add_sleeper(edit pen: Sketch, mood: Mood) {
  anger = mood.alertness * (1 - mood.comfort)
  pen.cast_light(vec2(-2, 8), rgb(0.55, 0.4, 0.3), 9)
  pen.line([vec2(-7.4, 0.2), vec2(-7.4, 7)], 0.4, wood)
  pen.line([vec2(7.4, 0.2), vec2(7.4, 5)], 0.4, wood)
  pen.box(-7.4, 1.4, 7.4, 2.4, wood)
  pen.line([vec2(-6.3, 3), vec2(6.3, 3)], 0.7, 0xd8d8e0)
  pen.oval(vec2(-5, 4.2), 2, 0.9, 0xf0f0f8)

  hip = vec2(0.4, 4.4)
  neck = hip + direction(2.9 - anger * 1.15) * 4
  fist = vec2(-1, 5).mix(vec2(3.2, 9.8 + sin(mood.time * 14) * 0.45), anger)
  foot = vec2(5, 4)
  pose = Pose {
    hip,
    neck,
    near_hand: fist,
    far_hand: hip,
    near_foot: foot,
    far_foot: foot,
    gaze: 1 - anger * 1.1,
    has_eyes_shut: true,
  }

  add_person(edit pen, Look { coat: 0xc0d0f0, wool: 0xd86060, headwear: :nightcap }, pose, Mood {
    ..mood,
    alertness: anger,
  })

  pen.limb(vec2(-0.4, 4.4), vec2(5.5, 3.9), 1.95, 1.45, 0xb06080)
  for k in 0..3 {
    add_snore(edit pen, fract(mood.time * 0.3 + F32(k) / 3), 1 - anger)
  }
}

fn add_snore(edit pen: Sketch, age: F32, opacity: F32) {
  corners = [vec2(-1, 1), vec2(1, 1), vec2(-1, -1), vec2(1, -1)]
  pen.line(
    corners.map(corner => vec2(-2.5 + age * 3, 9 + age * 4) + corner * (0.25 + age * 0.35)),
    0.1,
    0xffe8c0,
  )
  pen.shine(1.5, opacity * age * (1 - age) * 4, count: 3)
}
