// What's fixed to the pipes: radiators, stopcocks, elbows and brackets.
import shading { vec2 }
import ../draw/sketch { Sketch }
import ../house/pipework { joint_at, main_joints, pipes, place_of }
import ../house/rooms { room_at }

const enamel = 0x9aa0ac

pub fn add_radiators(edit pen: Sketch) {
  for corners in pipework.feeds {
    (x, y) = corners[corners.size - 1]
    inlet = place_of(joint_at(x, y))
    room = room_at(inlet) else panic("a radiator is outdoors")
    pen.move_to(inlet, (room.area().center.x - inlet.x).sign())
    pen.box(-1.6, -0.3, 2.6, 0.3, 0x5a5e6a)
    pen.box(-1.6, -2.5, 2.6, -1.9, 0x5a5e6a)
    for fin in -2..=3 {
      pen.line([vec2(F32(fin) * 0.85, -2.9), vec2(F32(fin) * 0.85, 0.8)], 0.33, enamel)
    }
  }
}

// These are drawn over the pipes.
pub fn add_couplings(edit pen: Sketch) {
  for joint in 0..pipes.joints.size {
    pen.move_to(place_of(joint))
    (radius, metal): (F32, u32) = if main_joints.has(joint) {
      (0.8, 0xd88a50)
    } else {
      (0.58, 0x7c828e)
    }

    if is_bend(joint) { pen.dot(vec2(0, 0), radius, metal) }
    if pipework.brackets.has(joint) {
      pen.dot(vec2(0, 0), radius, 0xe4ecf8)
      pen.dot(vec2(0, 0), radius * 0.4, 0x667088)
    }
  }

  for corners in pipework.dead_ends {
    (x, y) = corners[corners.size - 1]
    pen.move_to(place_of(joint_at(x, y)))
    pen.dot(vec2(0, 0), 1, 0xe05a48)
    pen.dot(vec2(0, 0), 0.65, 0x30242c)
    pen.box(-0.8, -0.14, 0.8, 0.14, 0xe05a48)
    pen.box(-0.14, -0.8, 0.14, 0.8, 0xe05a48)
  }
}

// Along a straight pipe, a joint's two links pull opposite ways and cancel out.
pub fn is_bend(joint: Int) -> Bool {
  var pull = vec2(0, 0)
  for (a, b) in pipes.links {
    if a == joint or b == joint { pull += place_of(a) + place_of(b) - place_of(joint) * 2 }
  }

  pull.length() > 0
}
