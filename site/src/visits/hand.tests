// What a mouse or a finger holds and melts on the page.
import shading { vec2 }
import test_tabs { css, wait }
import ../helpers { Visit, pixel_of }
import ../landmarks { beside_bathtub, on_main_pipe }

with test_tabs

test "a mouse holds the pipe only while its button is down" {
  set_time_limit(12m)
  var visit = Visit()
  visit.point(on_main_pipe)
  expect not visit.is_pipe_held()
  visit.point(on_main_pipe, is_pressed: true)
  expect visit.is_pipe_held()
  visit.point(vec2(56, 50), is_pressed: true)
  expect not visit.is_pipe_held()
  visit.point(on_main_pipe, is_pressed: true)
  expect visit.is_pipe_held()
  visit.point(on_main_pipe)
  expect not visit.is_pipe_held()
}

// There's no pointerup if the click opens the browser's menu, or while a second button is down.
test "however a press ends, the hand lets go, and stays open as it moves on" {
  set_time_limit(12m)
  var visit = Visit()
  visit.point(on_main_pipe, is_pressed: true)
  expect visit.is_pipe_held()
  ending = each("pointerup", "pointercancel", "pointerleave", "mouseup", "contextmenu")
  visit.tab.fire_event(css("canvas"), ending)
  expect not visit.is_pipe_held()
  (x, y) = pixel_of(vec2(60, 42))
  visit.tab.point_at(css("canvas"), x, y)
  expect not visit.is_pipe_held()
}

test "a pointer that leaves the page lets go of the pipe, and the move gets through" {
  set_time_limit(12m)
  var visit = Visit()
  visit.point(beside_bathtub, is_pressed: true)
  expect visit.is_pipe_held()
  visit.tab.fire_event(css("canvas"), "pointerleave")
  expect not visit.is_pipe_held()
  wait(10s)
  expect visit.tab.texts(css(".score")) == ["1. d2–d4 d7–d6 2. Bc1–e3 e7–e5 3. d4×e5"]
}

test "a finger holds the pipe until it's lifted, interrupted or joined by another" {
  set_time_limit(12m)
  var visit = Visit()
  (x, y) = pixel_of(on_main_pipe)
  visit.tab.finger_down(css("canvas"), x, y)
  expect visit.is_pipe_held()
  visit.tab.finger_up()
  expect not visit.is_pipe_held()

  visit.tab.finger_down(css("canvas"), x, y)
  expect visit.is_pipe_held()
  visit.tab.cancel_touch()
  expect not visit.is_pipe_held()

  visit.tab.finger_down(css("canvas"), x, y)
  expect visit.is_pipe_held()
  visit.tab.finger_down(css("canvas"), x + 16, y, finger: 2)
  expect not visit.is_pipe_held()
}

test "the hand is gone once the mouse has moved off the picture" {
  set_time_limit(12m)
  var visit = Visit()
  pane = vec2(134, 50)
  visit.point(pane)
  visit.look()
  expect visit.redness(pane) > 70
  visit.tab.hover("Hurry")
  visit.look()
  expect visit.redness(pane) < 0
}

test "a hand that turns up across the house hasn't melted the frost in between" {
  set_time_limit(12m)
  var visit = Visit()
  between = visit.ribs_of(3).filter(rib => (rib.y - 50).abs() < 1)
  (x, y) = pixel_of(vec2(154, 50))
  visit.point(vec2(6, 50))
  visit.run(1)
  is_by_finger = each(true, false)
  if is_by_finger {
    visit.tab.finger_down(css("canvas"), x, y)
  } else {
    visit.tab.lose_gpu(missing_for: 1s)
    for corner in [vec2(6, 2), vec2(154, 2), vec2(154, 50)] { visit.point(corner) }
  }

  wait(4s)
  visit.look()
  expect visit.median_brightness(between) > 160
}

test "a tap between two frames clears the ribs under it" {
  set_time_limit(12m)
  var visit = Visit()
  middle = visit.ribs_of(3)[3 * 15 + 7]
  tapped = visit.ribs_of(3).filter(rib => (rib - middle).length() < 3)
  visit.look()
  expect visit.median_brightness(tapped) > 160
  (x, y) = pixel_of(middle)
  visit.tab.finger_down(css("canvas"), x, y)
  wait(50ms)
  visit.tab.finger_up()
  wait(3950ms)
  visit.look()
  expect visit.median_brightness(tapped) < 90
}
