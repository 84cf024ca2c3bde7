// What's fixed to the pipes: radiators, stopcocks, elbows and brackets.
import shading { Vec2, vec2 }
import ../draw/sketch { Sketch, sides }
import ../house/pipework { joint_at, main_joints, pipes, place_of }
import ../house/rooms { room_at }

const enamel = 0x9aa0ac
const iron = 0x7c828e

pub fn add_radiators(edit pen: Sketch) {
  for corners in pipework.feeds {
    (x, y) = corners[corners.size - 1]
    inlet = place_of(joint_at(x, y))
    room = room_at(inlet) else panic("a radiator is outdoors")
    pen.move_to(inlet, (room.area().center.x - inlet.x).sign())
    pen.box(-1.6, -0.3, 2.6, 0.3, 0x5a5e6a)
    pen.box(-1.6, -2.5, 2.6, -1.9, 0x5a5e6a)
    for fin in -2..=3 {
      pen.line([vec2(F32(fin) * 0.85, -2.9), vec2(F32(fin) * 0.85, 0.8)], 0.33, enamel)
    }
  }
}

// These are drawn over the pipes.
pub fn add_couplings(edit pen: Sketch) {
  for joint in 0..pipes.joints.size {
    pen.move_to(place_of(joint))
    (radius, metal): (F32, u32) = if main_joints.has(joint) {
      (0.8, 0xd88a50)
    } else {
      (0.58, iron)
    }

    if is_bend(joint) { pen.dot(vec2(0, 0), radius, metal) }
    if pipework.brackets.has(joint) {
      pen.dot(vec2(0, 0), radius, 0xe4ecf8)
      pen.dot(vec2(0, 0), radius * 0.4, 0x667088)
    }
  }

  for corners in pipework.dead_ends {
    (x, y) = corners[corners.size - 1]
    pen.move_to(place_of(joint_at(x, y)))
    pen.dot(vec2(0, 0), 1, iron)
    pen.dot(vec2(0, 0), 0.65, 0x30242c)
    pen.box(-0.8, -0.14, 0.8, 0.14, iron)
    pen.box(-0.14, -0.8, 0.14, 0.8, iron)
  }
}

// The vacant flat's. Its handle stands across the pipe when it's shut, and lies along it when it's
// open. It shines, since that flat has no lamp.
pub fn add_stopcock(edit pen: Sketch, is_open: Bool) {
  (tip, paint): (Vec2, u32) = if is_open {
    (vec2(2.6, 0), 0x48d878)
  } else {
    (vec2(0, 2.6), 0xf04838)
  }

  pen.move_to(place_of(pipework.stopcock))
  pen.dot(vec2(0, 0), 1.5, iron)
  pen.shine(0.8)
  for side in sides { pen.limb(vec2(0, 0), tip * side, 0.6, 0.9, 0x181420) }
  for side in sides { pen.limb(vec2(0, 0), tip * side, 0.4, 0.7, paint) }
  pen.shine(1, count: 2)
  pen.dot(vec2(0, 0), 0.3, 0x30242c)
}

// Along a straight pipe, a joint's two links pull opposite ways and cancel out.
pub fn is_bend(joint: Int) -> Bool {
  var pull = vec2(0, 0)
  for (a, b) in pipes.links {
    if a == joint or b == joint { pull += place_of(a) + place_of(b) - place_of(joint) * 2 }
  }

  pull.length() > 0
}
