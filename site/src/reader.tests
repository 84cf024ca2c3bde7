import shading { vec2 }
import test_tabs { BoundingBox, BrowserTab, css, wait }
import ./controls { Controls }
import ./helpers { Visit }
import ./house/rooms { indoors }
import ./lens

with test_tabs

const cellist = 6

test "Earlier, Later and the score step through the game, by pointer and by keyboard" {
  set_time_limit(12m)
  var visit = Visit(3)
  visit.run(10)
  visit.switch_reading()
  tab = visit.tab
  expect visit.caption() == "2… Ng8–f6, knocked by Osip."
  expect tab.texts(css(".score button")) == ["c2–c4", "e7–e6", "Ng1–f3", "Ng8–f6"]
  for _ in 0..3 { tab.click("Earlier") }
  expect visit.caption() == "1. c2–c4, knocked by Vera." and tab.is_disabled("Earlier")
  tab.press_in("Later", "space")
  expect visit.caption() == "1… e7–e6, knocked by Osip." and tab.is_enabled("Earlier")
  expect tab.texts(css("[aria-current=true]")) == ["e7–e6"]
  tab.click("2… Ng8–f6")
  tab.press_in("Later", "enter")
  expect visit.caption() == "Vera's move 3, not heard whole." and tab.is_disabled("Later")
  expect tab.count(css("[aria-current=true]")) == 0

  // Each time, it opens afresh.
  visit.switch_reading()
  visit.switch_reading()
  expect visit.caption() == "2… Ng8–f6, knocked by Osip."
}

test "a click or a tap picks a fern, and a drag or a pinch doesn't" {
  set_time_limit(12m)
  var visit = Visit(3)
  visit.switch_reading()
  (tab, canvas, tip) = (visit.tab, css("canvas"), visit.tip_of(cellist, 0))
  (x, y) = visit.on_canvas(tip)
  visit.point(tip - vec2(9, 0), is_pressed: true)
  visit.point(tip)
  tab.finger_down(canvas, x - 50, y)
  tab.finger_move(canvas, x, y)
  tab.finger_up()
  tab.finger_down(canvas, x, y)
  tab.finger_down(canvas, x + 2, y, finger: 2)
  tab.finger_up(finger: 2)
  tab.finger_up()
  expect visit.caption() == "2… Ng8–f6, knocked by Osip."

  tab.finger_down(canvas, x, y)
  tab.finger_up()
  expect visit.caption() == "1. c2–c4, knocked by Vera."
  visit.click_at(visit.tip_of(cellist, 1))
  expect visit.caption() == "1… e7–e6, knocked by Osip."
}

test "a hurried move arrives with no question, though the pipe was pressed while Read was on" {
  set_time_limit(12m)
  var visit = Visit(3)
  visit.tab.click("Hurry")
  wait(400ms)
  visit.switch_reading()
  visit.point(vec2(100, 20), is_pressed: true)
  wait(1m)
  visit.point(vec2(100, 20))
  visit.tab.hover("Sound")
  visit.switch_reading()
  wait(200ms)
  expect visit.caption() == "Vera knocks a move."
  wait(1400ms)
  visit.switch_reading()
  expect visit.caption() == "3. d2–d4, knocked by Vera."
}

// The house grows back under the mouse, which is over either the picture or the panel.
test "when Read is switched off by keyboard, the hand is at the mouse and has melted nothing else" {
  set_time_limit(12m)
  var visit = Visit(3)
  hand = each(vec2(76, 47), vec2(134, 47))
  visit.point(vec2(6, 47))
  visit.look()

  // Some ribs are behind people. The smaller house has its kitchen under the first of those places.
  others = [0, 1, 2, 3]
    .flat_map(message => visit.ribs_of(message))
    .filter(rib => 44 < rib.y < 49 and (rib - hand).length() > 7 and visit.brightness(rib) > 170)
  visit.switch_reading()
  (x, y) = helpers.on_screen(hand)
  visit.tab.point_at(css("html"), x, y)
  visit.run(1)
  visit.switch_reading()
  visit.run(15)
  visit.look()
  expect visit.redness(hand) > 40 and visit.brightness(hand) > 180
  expect others.size > 20 and others.all(rib => visit.brightness(rib) > 150)
}
