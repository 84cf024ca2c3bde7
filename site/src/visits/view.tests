// Zooming and panning the picture, and what the hand then holds.
import shading { vec2 }
import test_tabs { becomes_true, css, open_tab, wait }
import ../helpers { Visit, pixel_of }

with test_tabs

test "zooming in enlarges the middle of the house" {
  set_time_limit(12m)
  var visit = Visit()
  visit.tab.click("Zoom in")
  visit.look()

  // The middle of the picture is (80, 53), so the cat at (80, 31) moves up to where the roof was.
  expect visit.redness(vec2(80, 9)) > 15
}

test "the keys move the view wherever the focus is" {
  tab = open_tab("/")
  for _ in 0..each(0..5) { tab.press("tab") }
  tab.press("+")
  expect tab.is_enabled("Zoom out")
  tab.press("-")
  expect tab.is_disabled("Zoom out")
}

test "the wheel zooms in, and an arrow moves the pipe to a hand that's waiting above it" {
  set_time_limit(12m)
  var visit = Visit()
  visit.tab.scroll_by(css("canvas"), 0, -300)
  expect visit.tab.is_enabled("Zoom out")
  visit.tab.press("0")

  // Doubled, the pipe at y = 42 appears at y = 31. An arrow moves it by a tenth of the window.
  visit.tab.press("+")
  visit.point(vec2(40, 31 - 11.2), is_pressed: true)
  expect not visit.is_pipe_held()
  visit.tab.press("down")
  expect visit.is_pipe_held()
}

// The fingers land on the copper, beside the stargazer's ferns.
test "a pinch zooms in, and the move that's being knocked still arrives" {
  set_time_limit(12m)
  tab = Visit(3).tab
  wait(2s)
  if each(false, true) { tab.click("Hurry") }
  tab.set_frame_rate(30)
  wait(200ms)
  (x, y) = pixel_of(vec2(102, 20))
  tab.finger_down(css("canvas"), x, y)
  wait(100ms)
  expect tab.texts(css(".caption")) == ["Vera knocks a move."]
  tab.finger_down(css("canvas"), x + 40, y, finger: 2)
  tab.set_frame_rate(5)
  tab.finger_move(css("canvas"), x + 80, y, finger: 2)
  tab.finger_up(finger: 2)
  tab.finger_move(css("canvas"), x - 60, y + 40)
  wait(200ms)
  tab.finger_up()
  expect tab.is_enabled("Zoom out")
  expect becomes_true(8s, () => not tab.has_text(css(".caption"), "Vera knocks a move."))
  expect tab.has_text(css(".caption"), "Osip has heard it all")
}

test "after two fingers have zoomed in, the pipe is held where it now appears" {
  set_time_limit(12m)
  var visit = Visit()

  // This doubles the picture about its middle, so the pipe at y = 42 appears at y = 31.
  (x, y) = pixel_of(vec2(80, 53))
  visit.tab.finger_down(css("canvas"), x, y)
  visit.tab.finger_down(css("canvas"), x + 100, y, finger: 2)
  visit.tab.finger_move(css("canvas"), x + 200, y, finger: 2)
  visit.tab.finger_up(finger: 2)
  visit.tab.finger_up()
  visit.point(vec2(40, 31), is_pressed: true)
  expect visit.is_pipe_held()
  visit.point(vec2(40, 42), is_pressed: true)
  expect not visit.is_pipe_held()
}

test "at twice the size, the copper is gripped from 1.75 units away, and kept to 2.5" {
  set_time_limit(12m)
  var visit = Visit(3)
  visit.tab.press("+")
  steps: List<(F32, Bool, Text)> = [
    (43.875, true, ""),
    (43.75, false, ""),
    (43.75, true, " Your hand muffles the pipe."),
    (44.5, true, " Your hand muffles the pipe."),
    (44.625, true, ""),
  ]

  // The house is enlarged about its middle, at (80, 53).
  for (y, is_pressed, words) in steps {
    visit.point(vec2(80, 53) + (vec2(56, y) - vec2(80, 53)) * 2, is_pressed)
    visit.run(1)
    expect visit.caption() == "Vera knocks a move." + words
  }
}

test "at full zoom, the copper is held from its edge, and not from the fern below it" {
  set_time_limit(12m)
  var visit = Visit(3)

  // These bring (98.2, 19.4) to the middle, at (80, 53), and enlarge the house six times about it.
  for (key, times) in [("+", 3), ("right", 7), ("up", 18)] {
    for _ in 0..times { visit.tab.press(key) }
  }

  for (at, is_held) in [(vec2(98, 22.4), false), (vec2(99, 20.5), true), (vec2(99, 22.4), false)] {
    visit.point(vec2(80, 53) + (at - vec2(98.2, 19.4)) * 6, is_pressed: true)
    expect visit.is_pipe_held() == is_held
  }
}
