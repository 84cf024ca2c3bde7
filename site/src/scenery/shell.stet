// The fabric of the house: its roof, its stairs, and the walls and floors that the cutaway slices
// through.
import shading { random, vec2 }
import ../draw/sketch { Sketch }
import ../house/rooms { Room, cellar_floor, eaves, left_wall, right_wall, wall_radius }

const masonry = 0x23222e
const brick = 0x8a5448
const slate = 0x4a4658
const snow = 0xb4c8f8
const banister = 0x8a7466

// The top of the boiler's chimney.
pub const flue = vec2(60, 0.6)

pub fn add_walls(edit pen: Sketch) {
  for room in Room.all {
    pen.move_to(vec2(room.left, room.bottom))
    size = room.area().size
    pen.box(-wall_radius, 0, wall_radius, size.y, masonry)
    pen.box(0, -wall_radius, size.x, wall_radius, masonry)
    pen.box(wall_radius, 0.3, size.x, wall_radius, 0x94765e)
  }

  for (x, outward) in [(left_wall, -1), (right_wall, 1)] {
    pen.move_to(vec2(F32(x), cellar_floor), F32(outward))
    pen.box(-wall_radius, -wall_radius, 1.4, cellar_floor - eaves, masonry)
    for course in 9..41 {
      pen.box(0.5 - F32(course % 2) * 0.6, F32(course) * 2, 1.7, F32(course) * 2 + 1.75, 0x6a5058)
    }
  }
}

pub fn add_roof(edit pen: Sketch) {
  for x in [26, flue.x, 118] { add_chimney(edit pen, x) }
  pen.move_to(vec2((left_wall + right_wall) / 2, eaves))
  pen.plank(vec2(0, 0), vec2(0, 9), 70, 63, slate)
  for row in 1..6 {
    pen.box(
      F32(row) * 1.2 - 70,
      F32(row) * 1.5,
      70 - F32(row) * 1.2,
      F32(row) * 1.5 + 0.2,
      0x363346,
    )
  }

  pen.box(-71.5, -wall_radius, 71.5, wall_radius, masonry)
  add_snow(edit pen, -71, 71, 0.9, 0.45)
  add_snow(edit pen, -63, 63, 8.9, 0.85)
  for x in [-40, -13, 13, 48] { add_dormer(edit pen, F32(x)) }
}

fn add_snow(edit pen: Sketch, left: F32, right: F32, y: F32, depth: F32) {
  count = ((right - left) / 4).to_int_clamped(1, 99)
  width = (right - left) / F32(count)
  for k in 0..count {
    start = vec2(left + F32(k) * width, y)
    pen.limb(
      start,
      start + vec2(width, 0),
      depth * (0.7 + random(k) * 0.7),
      depth * (0.7 + random(k + 1) * 0.7),
      snow,
    )
    pen.shine(0.7)
  }
}

fn add_chimney(edit pen: Sketch, x: F32) {
  pen.move_to(vec2(x, flue.y))
  pen.box(-1.6, -2, -0.4, 0, 0xa8705a)
  pen.box(0.4, -2, 1.6, -0.5, 0xa8705a)
  pen.box(-2.4, -7, 2.4, -2, brick)
  add_snow(edit pen, -2.5, 2.5, -2, 0.45)
}

fn add_dormer(edit pen: Sketch, x: F32) {
  pen.dot(vec2(x, 4.9), 2.4, snow)
  pen.shine(0.7)
  pen.dot(vec2(x, 4.3), 2.3, 0x7a6a70)
  pen.dot(vec2(x, 4.3), 1.6, 0x1c2444)
  pen.line([vec2(x - 1.6, 4.3), vec2(x + 1.6, 4.3)], 0.12, 0x7a6a70)
  pen.line([vec2(x, 2.7), vec2(x, 5.9)], 0.12, 0x7a6a70)
}

pub fn add_stairs(edit pen: Sketch) {
  for room in [Room.hall, Room.landing] {
    pen.move_to(room.floor_at(15.3) - vec2(0, 11), -1)
    add_flight(edit pen, 0x55484a)
    pen.move_to(room.floor_at(0.7))
    add_flight(edit pen, banister)
  }

  pen.move_to(Room.top_landing.floor_at(0))
  for k in 1..10 {
    pen.box(F32(k) * 1.6 - 0.12, 0, F32(k) * 1.6 + 0.12, 4.4, banister)
  }

  pen.box(0, 4.2, 16, 4.7, banister)
}

fn add_flight(edit pen: Sketch, color: u32) {
  for k in 0..8 {
    (x, y) = (2.4 + F32(k) * 1.3, F32(k + 1) * 1.375)
    pen.box(x, y - 1.375, x + 1.4, y, color)
    pen.box(x + 0.5, y, x + 0.7, y + 3.4, color)
  }

  pen.plank(vec2(3.4, 0), vec2(13.2, 10.3), 0.45, 0.45, color)
  pen.box(12, 10, 14.6, 11, color)
  pen.line([vec2(2.8, 4.6), vec2(12.1, 14.4), vec2(14.6, 14.4)], 0.2, color)
}
