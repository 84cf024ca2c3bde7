import shading { vec2 }
import ./pipework { joint_at }

fn pressed(x: F32, y: F32, before: Hand? = none) -> Hand {
  Hand(Touch { at: vec2(x, y), is_pressed: true }, before)
}

test "a palm warms more than a fingertip, and a hand that's zoomed in warms less" {
  (at, nearby) = (vec2(56, 50), vec2(59, 50))
  expect Hand(Touch { at, is_pressed: true }, none).warmth.covers(nearby)
  expect not Hand(Touch { at, is_pressed: true, size: 0.5 }, none).warmth.covers(nearby)
  fingertip = Hand(Touch { at, is_pressed: false }, none).warmth
  expect fingertip.covers(vec2(58, 50)) and not fingertip.covers(nearby)
}

test "a grip keeps its joint through a tremble, follows a slide, and ends off the pipe" {
  closed = pressed(56, 42)
  expect closed.grip == joint_at(56, 42)
  expect pressed(58, 42, before: closed).grip == joint_at(56, 42)
  expect pressed(62, 42, before: closed).grip == joint_at(62, 42)
  expect pressed(56, 46, before: closed).grip is none
  expect pressed(56, 45).grip is none
}

test "a hand slides round a bend, but not from one pipe across to another" {
  around = [(64, 42), (66, 42), (68, 42), (68, 40), (68, 38)].map(((x, y)) => joint_at(x, y))
  expect pressed(68, 38, before: pressed(64, 42)).slide == around
  expect pressed(76, 46, before: pressed(56, 30)).slide.is_empty()
}

test "a hand that moves from a side pipe onto the copper one takes hold of that" {
  expect pressed(68, 42, before: pressed(70, 42)).grip == joint_at(68, 42)
}

test "a hand that's pressed on the copper holds it, wherever it was before" (x: u8, y: u8) {
  offset = (vec2(F32(x), F32(y)) - 128) / 24
  for joint in pipework.main_joints {
    at = place_of(joint)
    grip = pressed(at.x, at.y, before: pressed(at.x + offset.x, at.y + offset.y)).grip
    expect grip is some(held) and pipework.main_joints.has(held)
  }
}

test "a hand grips on either side of the mend, and a slide over it only has the vacant flat's side" {
  expect pressed(125.5, 42).grip == joint_at(124, 42) and pressed(126, 42).grip == joint_at(128, 42)
  expect pressed(110, 42, before: pressed(128, 42)).slide == [joint_at(128, 42), joint_at(126, 42)]
  expect pressed(110, 42, before: pressed(124, 42)).slide.size == 8
}
