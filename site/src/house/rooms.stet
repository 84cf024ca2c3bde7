// The plan of the house. A grown person is about twelve of its units tall, and y runs down.
import shading { Vec2, vec2 }

pub const left_wall = 12
pub const right_wall = 148
pub const eaves = 16
pub const street = 82
pub const cellar_floor = 98

// Walls and floors reach this far to each side of the lines between rooms.
pub const wall_radius = 0.7

pub table Room | left: F32 | right: F32 | top: F32 | bottom: F32 {
  vera         | 12        | 52         | 16       | 38
  knitter      | 52        | 72         | 16       | 38
  top_landing  | 72        | 88         | 16       | 38
  stargazer    | 88        | 118        | 16       | 38
  sleeper      | 118       | 148        | 16       | 38
  nursery      | 12        | 42         | 38       | 60
  cellist      | 42        | 72         | 38       | 60
  landing      | 72        | 88         | 38       | 60
  kitchen      | 88        | 120        | 38       | 60
  vacant       | 120       | 148        | 38       | 60
  children     | 12        | 42         | 60       | 82
  dancers      | 42        | 72         | 60       | 82
  hall         | 72        | 88         | 60       | 82
  bathroom     | 88        | 108        | 60       | 82
  osip         | 108       | 148        | 60       | 82
  cellar       | 12        | 148        | 82       | 98
}

pub data Area { center: Vec2, size: Vec2 }

pub const indoors = Area {
  center: vec2(left_wall + right_wall, eaves + cellar_floor) / 2,
  size: vec2(right_wall - left_wall, cellar_floor - eaves),
}

pub fn Area.contains(self, point: Vec2, margin: F32 = 0) -> Bool {
  offset = (point - @center).abs()
  offset.x < @size.x / 2 + margin and offset.y < @size.y / 2 + margin
}

pub fn Room.area(self) -> Area {
  Area {
    center: vec2(@left + @right, @top + @bottom) / 2,
    size: vec2(@right - @left, @bottom - @top),
  }
}

// The point on the floor that's `x` from the room's left wall.
pub fn Room.floor_at(self, x: F32) -> Vec2 { vec2(@left + x, @bottom - wall_radius) }

pub fn room_at(point: Vec2) -> Room? { Room.all.first_where(room => room.area().contains(point)) }

// Where each Neighbor's chessboard hangs.
pub const boards: [Area; 2] = [
  Area { center: vec2(41, 26.6), size: vec2(15.2, 15.2) },
  Area { center: vec2(119, 70.6), size: vec2(15.2, 15.2) },
]

pub const firebox: Vec2 = vec2(66, 94)
