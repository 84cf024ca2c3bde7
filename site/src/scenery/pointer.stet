// How the visitor's hand looks, and the warm light that it sheds. And the cold glass that it
// gives way to.
import shading { Vec2, rgb, vec2 }
import ../draw/lighting { Lamp }
import ../draw/sketch { Sketch }
import ../house/hand { Hand }
import ../house/pipework { place_of }
import ../house/rooms { Area }
import ../house/thicket { picking_reach }

pub fn lamp_of(warm_hand: Hand) -> Lamp {
  (at, reach) = (warm_hand.touch.at, warm_hand.warmth.radius * 1.7)
  Lamp { at, color: rgb(3.6, 1.4, 0.35), reach, area: Area { center: at, size: vec2(400, 400) } }
}

pub fn add_hand(edit pen: Sketch, warm_hand: Hand) {
  at = warm_hand.grip.map(joint => place_of(joint)) else warm_hand.touch.at
  pen.move_to(at)
  pen.puff(vec2(0, 0), warm_hand.warmth.radius * 1.6, 0xff8030, 0.3)
  pen.move_to(
    at,
    scale: warm_hand.touch.size * (if warm_hand.touch.is_pressed { 1.1 } else { 0.85 }),
  )
  if warm_hand.grip is none {
    add_open_hand(edit pen, warm_hand.touch.is_pressed)
  } else {
    add_fist(edit pen)
  }
}

pub fn add_glass(edit pen: Sketch, at: Vec2) {
  pen.move_to(at)
  pen.dot(vec2(0, 0), picking_reach, 0xa0d8ff)
  pen.shine(1, opacity: 0.08)
  pen.limb(vec2(1.7, -1.7), vec2(3.6, -3.6), 0.3, 0.45, 0x70b8f8)
  pen.ring(vec2(0, 0), picking_reach, 0.35, 0x70b8f8)
  pen.shine(1.8, count: 2)
}

fn add_open_hand(edit pen: Sketch, is_spread: Bool) {
  spread: F32 = if is_spread { 1.9 } else { 1.25 }
  for (x, length) in [(F32(-0.9), F32(2.3)), (-0.3, 2.7), (0.3, 2.45), (0.9, 1.8)] {
    pen.limb(vec2(x, 0), vec2(x * spread, length), 0.33, 0.27, 0xffb070)
  }

  pen.limb(vec2(-0.6, -1.1), vec2(-1.3 - spread * 0.5, 0.2), 0.5, 0.3, 0xffb070)
  pen.oval(vec2(0, -0.4), 1.25, 1.4, 0xffb070)
  pen.shine(1.7, count: 6)
}

fn add_fist(edit pen: Sketch) {
  pen.oval(vec2(0, -0.3), 1.8, 1.7, 0xd87038)
  for finger in 0..4 {
    x = F32(finger) * 0.8 - 1.2
    pen.limb(vec2(x, -0.2), vec2(x, 1.3 - x * x * 0.2), 0.33, 0.37, 0xffb070)
  }

  pen.limb(vec2(-1.6, -0.7), vec2(0.2, -1.1), 0.48, 0.36, 0xffb070)
  pen.shine(1.7, count: 6)
}
