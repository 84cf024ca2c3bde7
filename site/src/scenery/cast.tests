import shading { srgb }
import ../house/hand { Touch }

const mouse_fur = 0xe8dcd0
const heart_red = 0xff5868

fn places_drawn_in(color: u32, house: World) -> List<Vec2> {
  sketch_everyone(house).shapes.filter(shape => shape.color == srgb(color)).map(shape => shape.from)
}

fn has_heart_above(at: Vec2, house: World) -> Bool {
  places_drawn_in(heart_red, house)
    .any(heart => (heart.x - at.x).abs() < 2 and 0 < at.y - heart.y < 13)
}

test "a hand on the mouse brings out its heart at either end of its run" {
  var house = World(1)
  end: F32 = each(99, 121)
  while (places_drawn_in(mouse_fur, house)[0].x - end).abs() > 0.35 { house.step(0.1) }
  at = vec2(end, 96.6)
  expect not has_heart_above(at, house)
  house.step(0, Touch { at, is_pressed: false })
  expect has_heart_above(at, house)
}

// The colors are the mouse's, and those of the pacing father's and the two dancers' coats.
test "whoever moves about feels a hand where they're drawn, and not one that's far off" (
  tenths: u8,
) {
  var house = World(1)
  house.step(F32(tenths) / 10)
  for (color, far) in [(u32(mouse_fur), F32(11)), (0xa888c0, 16), (0xd878a0, 16), (0x9098a0, 16)] {
    body = places_drawn_in(color, house)[0]
    for aside in [0, -far, far] {
      house.step(0, Touch { at: body + vec2(aside, 0), is_pressed: false })
      expect has_heart_above(body, house) == (aside == 0)
    }
  }
}
