import test_tabs { css }
import ./helpers { Visit }
import ./landmarks { bathroom, beside_ferns, cellist, joint_under, stargazer }

with test_tabs

fn signs(visit: Visit) -> Text { visit.tab.texts(css(".groups b")).join(" ") }

fn counts(visit: Visit) -> Text { visit.tab.texts(css(".tally li")).join(", ") }

// How many ribs, drops and crosses are drawn.
fn drawn(visit: Visit) -> [Int; 3] {
  tab = visit.tab
  [
    tab.count(css(".fern g.standing")), tab.count(css(".fern .melted")),
    tab.count(css(".fern .lost")),
  ]
}

test "the card spells g8 to f6, marks its gaps, and tells a screen reader" {
  set_time_limit(12m)
  var visit = Visit(3)
  visit.switch_reading()
  expect signs(visit) == "g 8 f 6 queen" and drawn(visit) == [15, 0, 0]
  expect visit.tab.texts(css(".fern text")).join("") == "SLL" + "LLL" + "LSL" + "LSL" + "SS"
  expect visit.tab.texts(css(".groups span")).join(", ")
    == "from file, knocks 1–4, from rank, knocks 4–7, to file, knocks 7–10, "
      + "to rank, knocks 10–13, promotion, knocks 13–15"
  expect visit.tab.texts(css("[role=status] .sr-only")).join("")
    == "from file g: short long long. from rank 8: long long long. to file f: long short long. "
      + "to rank 6: long short long. promotion queen: short short."

  // The first gap is short and the second is long.
  knocks = visit.tab.bounding_boxes(css(".fern .guide"))
  expect ((knocks[2].x - knocks[1].x) / (knocks[1].x - knocks[0].x)).is_near(14.0 / 6.0, 0.05)
}

// Night 3, once 3. d2–d4 has been repeated. A hand at (100, 20) stopped these knocks of its first
// try.
fn after_stopping(first: Int, last: Int) -> Visit {
  var visit = Visit(3)
  signal = visit.twin.night.exchange.signal
  approach = signal.route.approaches[joint_under(beside_ferns)] else panic("it's cut off")
  (from, to) =
    (signal.beats[first - 1] + approach.distance, signal.beats[last - 1] + approach.distance)

  // A frame is six ticks, and so is a short pause.
  visit.run_until(house => house.night.exchange.signal.clock + 6 >= from)
  visit.point(beside_ferns, is_pressed: true)
  visit.run_until(house => house.night.exchange.signal.clock >= to or house.night.message() > 4)
  visit.point(beside_ferns)
  visit.run_until(house => house.night.exchange.turns().size == 5)
  visit.switch_reading()
  visit
}

test "a question spells nothing, and a try that lost its seventh knock spells what it can" {
  set_time_limit(12m)
  var visit = after_stopping(7, 7)
  expect visit.caption() == "3. d2–d4, repeated by Vera."
  visit.click_at(visit.tip_of(cellist, 6))
  visit.tab.click("Earlier")
  expect visit.caption() == "Osip's question about move 3." and drawn(visit) == [5, 0, 0]
  expect signs(visit) == "" and visit.tab.count(css(".fern text")) == 0
  visit.tab.click("Earlier")
  expect visit.caption() == "Vera's move 3, not heard whole." and signs(visit) == "d 2 d 4 queen"
  visit.click_at(visit.tip_of(bathroom, 4))
  expect signs(visit) == "d ? ? 4 queen" and drawn(visit) == [14, 0, 1]
  expect counts(visit) == "14 ribs standing, 0 melted, 1 knock never came"
  visit.tab.click("3. d2–d4")
  expect visit.caption() == "3. d2–d4, repeated by Vera." and signs(visit) == "d 2 d 4 queen"
}

test "a try that was wholly stopped glows on the near side, and has no fern on the far one" {
  set_time_limit(12m)
  var visit = after_stopping(1, 15)
  visit.click_at(visit.tip_of(bathroom, 3))
  visit.tab.click("Later")
  expect visit.tab.texts(css(".spelling")) == ["No knock of it has reached this bracket."]
  visit.look()
  expect visit.brightness(visit.tip_of(cellist, 4)) > 150
}

test "the card counts the ribs that have melted, and draws a drop for each" {
  set_time_limit(12m)
  var visit = Visit(3)
  visit.point(visit.tip_of(stargazer, 3))
  visit.run(1)
  fern = visit.twin.night.spots[stargazer].ferns[3]
  melted = fern.ribs.count(rib => rib.melted_at is not none)
  visit.switch_reading()
  expect 0 < melted < 12 and drawn(visit) == [15 - melted, melted, 0]
  expect counts(visit) == "{15 - melted} ribs standing, {melted} melted, 0 knocks never came"
  expect signs(visit).starts_with("g ") and signs(visit).ends_with(" ?")
}

test "the card spells as much of a move as has come, and counts the rest as not due yet" {
  set_time_limit(12m)
  var visit = Visit(3)
  visit.run_until(house => house.night.spots[stargazer].fern_of(4)?.ribs.size == 7)
  visit.switch_reading()
  visit.tab.click("Later")
  expect visit.caption() == "Vera's move 3, not heard whole." and signs(visit) == "d 2 ? ? ?"
  expect counts(visit) == "7 ribs standing, 0 melted, 0 knocks never came, 8 not due yet"
}
