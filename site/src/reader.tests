import shading { vec2 }
import test_tabs { css, wait }
import ./chess/board { Board }
import ./helpers { Visit, pixel_of }
import ./landmarks { beside_bathtub, beside_ferns, cellist, fools_night, stargazer, vacant }

with test_tabs

test "Earlier, Later and the score step through the game, by pointer and by keyboard" {
  set_time_limit(12m)
  var visit = Visit(3)
  visit.run(10)
  visit.switch_reading()
  tab = visit.tab
  expect visit.caption() == "2… Ng8–f6, knocked by Osip."
  expect tab.texts(css(".score button")) == ["c2–c4", "e7–e6", "Ng1–f3", "Ng8–f6"]
  for _ in 0..3 { tab.click("Earlier") }
  expect visit.caption() == "1. c2–c4, knocked by Vera." and tab.is_disabled("Earlier")
  tab.press_in("Later", "space")
  expect visit.caption() == "1… e7–e6, knocked by Osip." and tab.is_enabled("Earlier")
  expect tab.texts(css("[aria-current=true]")) == ["e7–e6"]
  tab.click("2… Ng8–f6")
  tab.press_in("Later", "enter")
  expect visit.caption() == "Vera's move 3, not heard whole." and tab.is_disabled("Later")
  expect tab.count(css("[aria-current=true]")) == 0

  // Each time, it opens afresh.
  visit.switch_reading()
  visit.switch_reading()
  expect visit.caption() == "2… Ng8–f6, knocked by Osip."
}

test "a click or a tap picks a fern, and a drag or a pinch doesn't" {
  set_time_limit(12m)
  var visit = Visit(3)
  visit.switch_reading()
  (tab, canvas, tip) = (visit.tab, css("canvas"), visit.tip_of(cellist, 0))
  (x, y) = pixel_of(tip, visit.canvas_size())
  visit.point(tip - vec2(9, 0), is_pressed: true)
  visit.point(tip)
  tab.finger_down(canvas, x - 50, y)
  tab.finger_move(canvas, x, y)
  tab.finger_up()
  tab.finger_down(canvas, x, y)
  tab.finger_down(canvas, x + 2, y, finger: 2)
  tab.finger_up(finger: 2)
  tab.finger_up()
  expect visit.caption() == "2… Ng8–f6, knocked by Osip."

  tab.finger_down(canvas, x, y)
  tab.finger_up()
  expect visit.caption() == "1. c2–c4, knocked by Vera."
  visit.click_at(visit.tip_of(cellist, 1))
  expect visit.caption() == "1… e7–e6, knocked by Osip."
}

test "a hurried move arrives with no question, though the pipe was pressed while Read was on" {
  set_time_limit(12m)
  var visit = Visit(3)
  visit.tab.click("Hurry")
  wait(400ms)
  visit.switch_reading()
  visit.point(beside_ferns, is_pressed: true)
  wait(1m)
  visit.point(beside_ferns)
  visit.tab.hover("Sound")
  visit.switch_reading()
  wait(200ms)
  expect visit.caption() == "Vera knocks a move."
  wait(1400ms)
  visit.switch_reading()
  expect visit.caption() == "3. d2–d4, knocked by Vera."
}

test "the boiler waits for as long as Read is on" {
  set_time_limit(12m)
  var visit = Visit(fools_night)
  visit.run(10)
  visit.tab.click("Read")
  wait(1m)
  expect visit.caption() == "2… Qd8–h4#, knocked by Osip." and visit.tab.is_disabled("Later")
  expect visit.tab.attribute("Read", "aria-pressed") == "true"
  visit.tab.click("Read")
  visit.run(29)
  expect visit.caption() == "Checkmate, and Osip wins."
  visit.run(2)
  expect visit.caption() == "Checkmate, and Osip wins. The boiler catches, but it won't last."
}

// The house grows back under the mouse, which is over either the picture or the panel.
test "when Read is switched off by keyboard, the hand is at the mouse and has melted nothing else" {
  set_time_limit(12m)
  var visit = Visit(3)
  hand = each(vec2(76, 47), vec2(134, 47))
  visit.point(vec2(6, 47))
  visit.look()

  // Some ribs are behind people. The smaller house has its kitchen under the first of those places.
  others = [0, 1, 2, 3]
    .flat_map(message => visit.ribs_of(message))
    .filter(rib => 44 < rib.y < 49 and (rib - hand).length() > 7 and visit.brightness(rib) > 170)
  visit.switch_reading()
  (x, y) = pixel_of(hand)
  visit.tab.point_at(css("html"), x, y)
  visit.run(1)
  visit.switch_reading()
  visit.run(15)
  visit.look()
  expect visit.redness(hand) > 40 and visit.brightness(hand) > 180
  expect others.size > 20 and others.all(rib => visit.brightness(rib) > 150)
}

// Expects a message's fern to be bright at each spot that has one, and golden at just the picked
// one. Returns how many there are.
fn count_glowing(visit: Visit, message: Int, picked: Int) -> Int {
  var count = 0
  for k, spot in visit.twin.night.spots {
    fern = spot.fern_of(message) else continue
    ribs = List.filled_by(fern.ribs.size, rib => visit.twin.thicket.bushes[k].place_of(fern, rib))
    expect ribs.all(rib => visit.brightness(rib) > 150) and visit.median_brightness(ribs) > 190
    expect ribs.all(rib => visit.redness(rib) > 30) == (k == picked)
    count += 1
  }

  count
}

test "the picked message glows at 17 brackets, the other frost dims, and both boards go back" {
  set_time_limit(12m)
  var visit = Visit(3)
  visit.point(vec2(134, 50))
  visit.look()
  undimmed = visit.median_brightness(visit.ribs_of(0))
  visit.switch_reading()
  visit.point(vec2(126, 50))
  visit.look()
  expect count_glowing(visit, 3, stargazer) == 17
  expect visit.median_brightness(visit.ribs_of(0)) < undimmed - 50
  expect List.filled_by(9, k => vec2(132 + F32(k), 44)).all(point => visit.brightness(point) < 90)

  // The hand has gone, and the glass's handle is cold.
  handle = vec2(129, 53)
  expect visit.redness(vec2(134, 50)) < 0
    and visit.brightness(handle) > 150
    and visit.redness(handle) < -40

  visit.click_at(visit.tip_of(cellist, 3))
  for _ in 0..3 { visit.tab.click("Earlier") }
  visit.widen()
  visit.look()
  expect count_glowing(visit, 0, cellist) == 17
  visit.expect_boards_to_show(visit.twin.night.exchange.turns()[1].before)

  // The squares are blue, but for those of the last move.
  for c2 in [vec2(38.15, 31.35), vec2(116.15, 75.35)] {
    expect visit.redness(c2) > 80 and visit.redness(c2 - vec2(0, 1.9)) < -40
  }
}

test "the vacant flat's fern is picked and spelled, and glows with those of 17 other brackets" {
  set_time_limit(12m)
  var visit = Visit(3)
  visit.run_until(house => house.night.message() == 5)
  visit.turn_stopcock()
  visit.run_until(house => house.night.exchange.turns().size == 7)
  visit.switch_reading()
  visit.click_at(visit.tip_of(vacant, 5))
  expect visit.caption() == "3… Bf8–b4+, knocked by Osip."
  expect visit.tab.texts(css(".groups b")) == ["f", "8", "b", "4", "queen"]
  visit.tab.hover("Sound")
  visit.look()
  expect count_glowing(visit, 5, vacant) == 18
  visit.tab.click("Earlier")
  expect visit.caption() == "3. d2–d4, knocked by Vera."
  expect visit.tab.texts(css(".spelling")) == ["No knock of it has reached this bracket."]
}

test "a stopcock that's opened when the game is over is still open in the next" {
  set_time_limit(12m)
  var visit = Visit(fools_night)
  visit.run(10)
  visit.turn_stopcock()
  visit.run_until(house => house.night.exchange.turns().size == 1)
  visit.switch_reading()
  visit.click_at(visit.tip_of(vacant, 0))
  expect visit.caption() == "1. d2–d4, knocked by Osip."
  expect visit.tab.texts(css(".groups b")) == ["d", "2", "d", "4", "queen"]
  visit.look()
  expect count_glowing(visit, 0, vacant) == 18
}

test "in the thicket of a finished game, Black's castling is plain to see in every room" {
  set_time_limit(12m)
  var visit = Visit(3)
  visit.hurry_to_the_end()
  visit.switch_reading()
  expect visit.caption() == "20… Be6×c4, knocked by Osip."
  visit.tab.click("5… O-O")
  visit.widen()
  visit.look()
  expect visit.caption() == "5… O-O, knocked by Osip." and count_glowing(visit, 9, stargazer) == 17
  castled = visit.twin.night.exchange.turns()[10].before
  expect castled.pieces[62]?.kind == :king and castled.pieces[61]?.kind == :rook
  visit.expect_boards_to_show(castled)
}

test "before the next game's first knock, reading shows the opening position and no pick" {
  set_time_limit(12m)
  var visit = Visit(fools_night)
  old_rib = visit.tip_of(cellist, 0)
  visit.run_until(house => house.night.exchange.ending is none)
  visit.run(1)
  visit.switch_reading()
  visit.click_at(old_rib)
  visit.widen()
  visit.look()
  expect visit.caption() == "No move has arrived yet." and visit.tab.count(css(".score li")) == 0
  expect visit.tab.is_disabled("Earlier") and visit.tab.is_disabled("Later")
  visit.expect_boards_to_show(Board())
}

test "a first move that's muffled at once leaves nothing picked, and Later finds no fern of it" {
  set_time_limit(12m)
  var visit = Visit(fools_night)
  visit.point(beside_bathtub, is_pressed: true)
  visit.run(1)
  expect visit.caption() == "Checkmate, and Osip wins."
  visit.run_until(house => house.night.exchange.purpose == :question)
  visit.run(1)
  expect visit.caption() == "Vera waits, and listens. Your hand muffles the pipe."
  visit.switch_reading()
  expect visit.caption() == "No move has arrived yet."
  expect visit.tab.texts(css(".spelling")) == ["Nothing is picked."]
  visit.tab.press_in("Later", "enter")
  expect visit.caption() == "Osip's move 1, not heard whole."
  expect visit.tab.texts(css(".spelling")) == ["No knock of it has reached this bracket."]
}

test "a reading outlasts a lost GPU" {
  set_time_limit(12m)
  var visit = Visit(3)
  visit.switch_reading()
  visit.tab.lose_gpu(missing_for: 1s)
  visit.tab.click("Earlier")
  wait(3s)
  visit.look()
  expect count_glowing(visit, 2, stargazer) == 17
}
