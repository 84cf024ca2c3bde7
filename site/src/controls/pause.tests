import shading { vec2 }
import extra/gestures { Motion }
import ../helpers { usual_window }
import ../landmarks { beside_ferns, indoors, joint_under }
import ../world { World }
import ./sitting { Sitting, melted_ribs }

fn expect_same_house(a: World, b: World) {
  expect a.night.spots == b.night.spots and a.night.now == b.night.now and a.phase == b.phase
  expect a.night.exchange.games == b.night.exchange.games
  expect a.skin == b.skin and a.water.runnels == b.water.runnels
  expect a.is_stopcock_open == b.is_stopcock_open
}

type Fidget = press(u8, u8, u8) | move(u8, u8, u8) | lift(u8) | wait(u8)

// Read comes on with beads running, a move on its way and a tap's patch still warm.
test "whatever the pointers do while Read is on, the night goes on as if that time had never passed" (
  fidgets: [Fidget; 16],
  delay: u8,
) {
  var reader = Sitting { house: World(3), frame_gap: 20 }
  reader.input.press(reader.finger(1, vec2(54, 47)))
  reader.input.lift(reader.finger(1, vec2(54, 47)))
  reader.wait(20 * Int(delay % 8))
  var unread = copy reader
  reader.switch_reading()
  for fidget in fidgets {
    match fidget {
      :press(id, x, y) => reader.input.press(reader.pointer(id, indoors(x, y)))
      :move(id, x, y) => reader.input.move(reader.pointer(id, indoors(x, y)))
      :lift(id) => reader.input.lift(reader.pointer(id, beside_ferns, 0.0))
      :wait(frames) => reader.wait(20 * Int(frames))
    }
  }

  for id in [u8(0), 1, 2] { reader.input.leave(reader.pointer(id, beside_ferns, 0.0)) }
  reader.switch_reading()
  reader.wait(1000)
  unread.wait(1000)
  expect melted_ribs(unread.house).has(true)
  expect_same_house(reader.house, unread.house)
}

test "a mouse that keeps still through a reading keeps the very joint that it held" {
  var reader = Sitting { house: World(3), frame_gap: 20 }
  reader.input.press(reader.mouse(beside_ferns, 0.5))
  reader.wait(20)
  reader.input.move(reader.mouse(beside_ferns - vec2(3, 0), 0.5))
  reader.wait(2000)
  reader.switch_reading()
  reader.wait(5000)
  reader.switch_reading()
  reader.wait(20)
  expect reader.house.hand?.grip == joint_under(beside_ferns)
}

test "after a reading the hand comes back where the pointer is, and has melted nothing on its way" {
  var visit = Sitting { house: World(3) }
  visit.input.move(visit.mouse(vec2(6, 50), 0.0))
  visit.wait(100)
  visit.switch_reading()
  visit.input.move(visit.mouse(vec2(154, 50), 0.0))
  visit.wait(each(0, 1000))
  visit.switch_reading()
  visit.wait(100)
  expect visit.house.hand?.touch.at == vec2(154, 50) and not melted_ribs(visit.house).has(true)
}

test "while Read is on, a mouse or one finger drags the view" {
  var visit = Sitting { house: World(3) }
  id = each(u8(0), 1)
  visit.input.shift_view(Motion { x: 624.0, y: 448.0, scale: 2.0 }, usual_window)
  visit.switch_reading()
  visit.input.press(visit.pointer(id, vec2(80, 53)))
  visit.input.move(visit.pointer(id, vec2(119, 53)))
  expect visit.input.framing.x.is_near(0.375, 0.001) and visit.input.framing.y == 0.5
}
