import shading { vec2 }
import ../landmarks { joint_under, on_mend }
import ./pipework { joint_at }

pub fn pressed(x: F32, y: F32, before: Hand? = none) -> Hand {
  Hand(Touch { at: vec2(x, y), is_pressed: true }, before)
}

test "a palm warms more than a fingertip, and a hand that's zoomed in warms less" {
  (at, nearby) = (vec2(56, 50), vec2(59, 50))
  expect Hand(Touch { at, is_pressed: true }, none).warmth.covers(nearby)
  expect not Hand(Touch { at, is_pressed: true, size: 0.5 }, none).warmth.covers(nearby)
  fingertip = Hand(Touch { at, is_pressed: false }, none).warmth
  expect fingertip.covers(vec2(58, 50)) and not fingertip.covers(nearby)
}

test "a grip keeps its joint through a tremble, follows a slide, and ends off the pipe" {
  closed = pressed(56, 42)
  expect closed.grip == joint_at(56, 42)
  expect pressed(58, 42, before: closed).grip == joint_at(56, 42)
  expect pressed(62, 42, before: closed).grip == joint_at(62, 42)
  expect pressed(56, 46, before: closed).grip is none
  expect pressed(56, 45).grip is none
}

test "a hand slides round a bend, but not from one pipe across to another" {
  around = [(64, 42), (66, 42), (68, 42), (68, 40), (68, 38)].map(((x, y)) => joint_at(x, y))
  expect pressed(68, 38, before: pressed(64, 42)).slide == around
  expect pressed(76, 46, before: pressed(56, 30)).slide.is_empty()
}

test "a hand that moves from a side pipe onto the copper one takes hold of that" {
  expect pressed(68, 42, before: pressed(70, 42)).grip == joint_at(68, 42)
}

test "a hand that's pressed on the copper holds it, wherever it was before" (x: u8, y: u8) {
  offset = (vec2(F32(x), F32(y)) - 128) / 24
  for joint in pipework.main_joints {
    at = place_of(joint)
    grip = pressed(at.x, at.y, before: pressed(at.x + offset.x, at.y + offset.y)).grip
    expect grip is some(held) and pipework.main_joints.has(held)
  }
}

fn gap(joint: Int, at: Vec2) -> F32 { (place_of(joint) - at).length() }

// Each length of pipe is drawn as a rectangle, which is wider if it's copper.
fn is_drawn_at(at: Vec2) -> Bool {
  pipework.pipes.links.any(((a, b)) => {
    radius: F32 = if main_joints.has(a) and main_joints.has(b) { 0.56 } else { 0.36 }
    (offset, axis) = (at - (place_of(a) + place_of(b)) / 2, (place_of(b) - place_of(a)) / 2)
    offset.dot(axis).abs() <= 1 and offset.dot(axis.perpendicular()).abs() <= radius
  })
}

// A hand at each of the zooms, from 1 to 6.
const sizes: List<F32> = List.filled_by(6, k => 1 / F32(k + 1).sqrt())

test "at any zoom, a hand holds a pipe that it's on or can reach, and no other" (
  joint: u16,
  first: (i8, i8),
  second: (i8, i8),
) {
  (size, mend_joint) = (each(sizes), joint_under(on_mend))
  joints = List.filled_by(pipework.pipes.joints.size, k => k)
  near = place_of(each(Int(joint) % joints.size, mend_joint, joint_at(114, 42)))
  var hand: Hand? = none
  for (x, y) in [first, second] {
    at = near + vec2(F32(x), F32(y)) * 0.0437
    now = Hand(Touch { at, is_pressed: true, size }, hand)
    can_take = joints.any(other => other != mend_joint and gap(other, at) <= 2.6 * size)
    can_keep = hand?.grip is some(held) and gap(held, at) < 3.6 * size
    expect (now.grip is not none) == (is_drawn_at(at) or can_take or can_keep)
    if now.grip is some(held) {
      is_beside_mend = is_drawn_at(at) and gap(mend_joint, at) < 1.1
      expect gap(held, at) < 3.6 * size or (is_beside_mend and gap(held, at) < 2.1 + size)
    }

    for slid in now.slide {
      expect slid == hand?.grip or slid == now.grip or now.warmth.covers(place_of(slid))
    }

    hand = now
  }
}

test "a press on any part of a drawn pipe takes hold, at any zoom" {
  size = each(sizes)
  for (a, b) in pipework.pipes.links {
    radius: F32 = if main_joints.has(a) and main_joints.has(b) { 0.559 } else { 0.359 }
    axis = (place_of(b) - place_of(a)) / 2
    for k in 0..9 {
      at = place_of(a) + axis * F32(k / 3) + axis.perpendicular() * radius * F32(k % 3 - 1)
      expect Hand(Touch { at, is_pressed: true, size }, none).grip is not none
    }
  }
}

test "at any zoom, a trembling hand keeps its joint, even halfway between two" {
  (size, middle) = (each(sizes), each(vec2(99, 20.5), on_mend))
  closed = Hand(Touch { at: middle - vec2(0.1, 0), is_pressed: true, size }, none)
  expect Hand(Touch { at: middle + vec2(0.1, 0), is_pressed: true, size }, closed).grip
    == closed.grip
}

test "a small hand that cuts a corner between two side pipes doesn't muffle the copper" {
  size = sizes[5]
  closed = Hand(Touch { at: vec2(114, 46), is_pressed: true, size }, none)
  expect Hand(Touch { at: vec2(118, 42), is_pressed: true, size }, closed).slide.is_empty()
}
