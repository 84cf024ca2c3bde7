// The vacant flat's stopcock, as it's seen and turned on the page.
import shading { Vec2, vec2 }
import test_tabs { css, wait }
import ../helpers { Visit, pixel_of }
import ../landmarks { fools_night, on_stopcock }

with test_tabs

fn greenness(visit: Visit, point: Vec2) -> Int {
  seen = visit.color(point)
  seen.g - max(seen.r, seen.b)
}

test "the stopcock is red and across its pipe when it's shut, and green and along it when it's open" {
  set_time_limit(12m)
  var visit = Visit(3)
  across = [on_stopcock - vec2(0, 2.4), on_stopcock + vec2(0, 2.4)]
  along = [on_stopcock - vec2(2.4, 0), on_stopcock + vec2(2.4, 0)]
  visit.look()
  expect across.all(point => visit.redness(point) > 100)
  expect along.all(point => visit.redness(point) < 0 and greenness(visit, point) < 0)

  // The mend is drawn as pipe, and the other three are no redder than the iron of their pipes.
  expect visit.brightness(vec2(126.4, 42)) > visit.brightness(vec2(126.4, 45)) + 20
  for wheel in [vec2(76, 48), vec2(76, 70), vec2(20, 92)] { expect visit.redness(wheel) < 0 }

  visit.turn_stopcock()
  visit.look()
  expect along.all(point => greenness(visit, point) > 50)
  expect across.all(point => visit.redness(point) < 0 and greenness(visit, point) < 0)
}

test "the caption says that the stopcock is shut until the button lifts, hurried or not" {
  set_time_limit(12m)
  var visit = Visit(3)
  if each(false, true) { visit.tab.click("Hurry") }
  for is_pressed in [false, true] {
    visit.point(on_stopcock, is_pressed)
    visit.run(1)
    expect visit.caption() == "Vera knocks a move. The vacant flat's stopcock is shut."
  }

  visit.point(on_stopcock)
  visit.run(1)
  expect visit.caption() == "Vera knocks a move. The vacant flat's stopcock is open."
}

fn is_stopcock_open(edit visit: Visit) -> Bool {
  visit.point(on_stopcock)
  visit.run(1)
  is_open = visit.caption().ends_with(" The vacant flat's stopcock is open.")
  expect is_open or visit.caption().ends_with(" The vacant flat's stopcock is shut.")
  is_open
}

test "a near miss, a drag, a pinch, a gray stopcock and the glass turn nothing, but a tap does" {
  set_time_limit(12m)
  var visit = Visit(3)
  (tab, canvas) = (visit.tab, css("canvas"))
  (x, y) = pixel_of(on_stopcock)
  for at in [on_stopcock + vec2(0, 5), vec2(76, 48), vec2(76, 70), vec2(20, 92)] {
    visit.click_at(at)
    expect not is_stopcock_open(edit visit)
  }

  visit.point(vec2(119, 42), is_pressed: true)
  visit.point(on_stopcock)
  expect not is_stopcock_open(edit visit)
  tab.finger_down(canvas, x - 40, y)
  tab.finger_move(canvas, x, y)
  tab.finger_up()
  expect not is_stopcock_open(edit visit)

  tab.finger_down(canvas, x, y)
  tab.finger_down(canvas, x + 16, y, finger: 2)
  tab.finger_up(finger: 2)
  tab.finger_up()
  expect not is_stopcock_open(edit visit)

  visit.switch_reading()
  visit.click_at(on_stopcock)
  visit.switch_reading()
  expect not is_stopcock_open(edit visit)

  for is_open in [true, false] {
    tab.finger_down(canvas, x - 24, y)
    tab.finger_up()
    expect is_stopcock_open(edit visit) == is_open
  }
}

test "on a phone, a finger that rubs the stopcock leaves it shut, and one that slips opens it" {
  set_time_limit(12m)
  var visit = Visit(3, has_touch_screen: true)
  (tab, canvas) = (visit.tab, css("canvas"))
  tab.resize(390, 800)
  (x, y) = pixel_of(on_stopcock, vec2(390, 800))
  for (offsets, state) in [([-8.75, 8.75, 0.0], "shut"), ([1.0, 2.0, 3.75], "open")] {
    tab.finger_down(canvas, x, y)
    for offset in offsets { tab.finger_move(canvas, x + offset, y) }
    tab.finger_up()
    tab.point_at(canvas, x, y)
    wait(200ms)
    expect visit.caption().ends_with("The vacant flat's stopcock is {state}.")
  }
}

test "a press doesn't turn the stopcock if the view has moved meanwhile, even there and back" {
  set_time_limit(12m)
  var visit = Visit(3)
  tab = visit.tab
  tab.press("+")
  tab.point_at(css("canvas"), 1168, 272)
  presses: List<(List<Text>, Text)> = [
    (["right"], "shut"),
    ([], "open"),
    (["left", "right"], "open"),
  ]
  for (keys, state) in presses {
    tab.pointer_down()
    for key in keys { tab.press(key) }
    wait(200ms)
    tab.pointer_up()
    wait(200ms)
    expect visit.caption().ends_with("The vacant flat's stopcock is {state}.")
  }
}

test "keys that can't move the view don't spoil a click" {
  set_time_limit(12m)
  var visit = Visit(3)
  visit.point(on_stopcock, is_pressed: true)
  for key in ["-", "left", "up"] { visit.tab.press(key) }
  visit.point(on_stopcock)
  visit.run(1)
  expect visit.caption() == "Vera knocks a move. The vacant flat's stopcock is open."
}

test "a press that lasts into the next game is still a click" {
  set_time_limit(12m)
  var visit = Visit(fools_night)
  visit.point(on_stopcock, is_pressed: true)
  visit.run(1)
  expect visit.caption() == "Checkmate, and Osip wins."
  visit.run_until(house => house.night.exchange.ending is none)
  visit.run_until(house => house.night.exchange.signal.clock > 6)
  expect visit.caption() == "Osip knocks a move. The vacant flat's stopcock is shut."
  expect is_stopcock_open(edit visit)
}

test "a hand that lets go of the side pipe leaves the stopcock open" {
  set_time_limit(12m)
  var visit = Visit(3)
  visit.run_until(house => house.night.message() == 5)
  visit.click_at(on_stopcock)
  visit.run(1)
  expect visit.caption() == "Osip is thinking. The vacant flat's stopcock is open."
  visit.point(vec2(118, 42), is_pressed: true)
  visit.run_until(house => house.night.exchange.pending is none)
  visit.point(vec2(118, 42))
  visit.run(1)
  expect visit.caption() == "Vera has heard it all: Bf8–b4+." and is_stopcock_open(edit visit)
}
