import shading { vec2 }
import ../house/hand { Touch }
import ../landmarks { beside_ferns, indoors, joint_under }
import ../world { World }
import ./sitting { Sitting, melted_ribs }

test "any pinch leaves the house as if nobody had touched it" (
  stops: [(u8, u8); 8],
  gap: u8,
  frame_gap: u8,
  does_first_stay: Bool,
) {
  places = stops.map(((x, y)) => indoors(x, y))
  (stays, goes) = if does_first_stay { (1, 2) } else { (2, 1) }
  var pinched = Sitting { house: World(3), frame_gap: 5 + Int(frame_gap % 200) }
  var untouched = copy pinched
  pinched.input.press(pinched.finger(1, places[0]))
  pinched.input.move(pinched.finger(1, places[1]))
  pinched.wait(150 - Int(gap % 151))
  pinched.input.press(pinched.finger(2, places[2]))
  pinched.input.move(pinched.finger(goes, places[3]))
  pinched.wait(Int(gap))
  pinched.input.lift(pinched.finger(goes, places[3]))
  pinched.input.move(pinched.finger(stays, places[4]))
  pinched.wait(300)

  // A third finger takes over from the one that was left.
  pinched.input.press(pinched.finger(3, places[5]))
  pinched.input.lift(pinched.finger(stays, places[4]))
  pinched.input.move(pinched.finger(3, places[6]))
  pinched.wait(300)
  pinched.input.lift(pinched.finger(3, places[7]))
  pinched.wait(300)

  untouched.wait(pinched.now)
  expect melted_ribs(pinched.house).count(is_melted => is_melted) == 0
  expect pinched.house.night.spots == untouched.house.night.spots
  expect pinched.house.skin == untouched.house.skin and not pinched.house.is_stopcock_open
}

test "a lone finger waits for 0.15 seconds or until it lifts, and then melts all that it rubbed" (
  stops: [(u8, u8); 4],
  frame_gap: u8,
  does_lift: Bool,
) {
  places = stops.map(((x, y)) => indoors(x, y))
  var visit = Sitting { house: World(3), frame_gap: 5 + Int(frame_gap % 200) }
  var by_mouse = copy visit.house
  visit.input.press(visit.finger(1, places[0]))
  for at in places {
    by_mouse.step(0, Touch { at, is_pressed: true })
    visit.input.move(visit.finger(1, at))
    visit.wait(37)
    expect visit.house.hand is none and not melted_ribs(visit.house).has(true)
  }

  if does_lift {
    visit.input.lift(visit.finger(1, places[3]))
    visit.input.leave(visit.finger(1, places[3]))
  } else {
    visit.wait(2)
  }

  visit.wait(visit.frame_gap)
  expect melted_ribs(visit.house) == melted_ribs(by_mouse)
  expect (visit.house.hand is none) == does_lift
}

test "a tap melts its ribs and rime at any frame rate, holds nothing, and leaves the wall cold" {
  var visit = Sitting { house: World(3), frame_gap: each(4, 16, 200) }
  joint = joint_under(beside_ferns)
  visit.input.press(visit.finger(1, beside_ferns))
  visit.wait(50)
  visit.input.lift(visit.finger(1, beside_ferns))
  for _ in 0..200 {
    visit.wait(1)
    expect visit.house.hand is none
  }

  expect melted_ribs(visit.house).has(true) and visit.house.skin.patches[joint].rime < 0.1
  visit.wait(10_000)
  expect visit.house.skin.patches[joint].rime > 0.3
}

test "a finger that's joined or interrupted has only melted if its wait was over, frame or no frame" {
  var visit = Sitting { house: World(3), frame_gap: 200 }
  waited = each(150, 151)
  visit.input.press(visit.finger(1, beside_ferns))
  visit.wait(waited)
  if each(true, false) {
    visit.input.press(visit.finger(2, vec2(60, 50)))
  } else {
    visit.input.leave(visit.finger(1, beside_ferns))
  }

  visit.wait(400)
  expect melted_ribs(visit.house).has(true) == (waited == 151)
}

test "a finger that rests on the copper through a move brings a question" {
  var visit = Sitting { house: World(3) }
  visit.input.press(visit.finger(1, beside_ferns))
  while visit.house.night.message() == 4 { visit.wait(100) }
  expect visit.house.night.exchange.purpose == :question
}

test "what a finger rubbed while there was no picture can be forgotten" {
  var visit = Sitting { house: World(3) }
  visit.input.press(visit.finger(1, beside_ferns))
  visit.input.move(visit.finger(1, vec2(100, 2)))
  if each(true, false) { visit.input.lift(visit.finger(1, vec2(100, 2))) }
  visit.input.forget_unseen()
  visit.wait(400)
  expect not melted_ribs(visit.house).has(true)
}
