import test_tabs { BrowserTab, css, wait }
import ./helpers { Visit }
import ./landmarks { beside_bathtub }

with test_tabs

fn opening_at(tab: BrowserTab, address: Str) -> Text {
  tab.visit(address)
  wait(200ms)
  tab.texts(css(".score")).join("")
}

test "the first parameter that's named night chooses it, wherever that stands" {
  set_time_limit(12m)
  (tab, seventh) = (Visit().tab, "1. d2–d4 Nb8–c6 2. Ng1–f3 Nc6×d4")
  for query in "night=7&x=1 x=1&night=7 night=7#a midnight=3&night=7 night=7&night=3".words() {
    expect opening_at(tab, "/?{query}") == seventh
  }

  for query in "night=x&night=7 night&night=7 night=7.0 midnight=7 x=?night=7 x#?night=7".words() {
    opening = opening_at(tab, "/?{query}")
    expect opening.starts_with("1. ") and opening != seventh
  }
}

test "the example in README.md runs as shown, for a quick visitor or a slow one" {
  set_time_limit(12m)
  var visit = Visit(3)
  visit.run(each(1, 25))
  expect visit.caption() == "Vera knocks a move."
  visit.point(beside_bathtub, is_pressed: true)
  visit.run_until(house => house.night.exchange.purpose == :question)
  visit.run(1)
  expect visit.caption() == "Osip waits, and listens. Your hand muffles the pipe."
  visit.point(beside_bathtub)
  visit.run_until(house => house.night.exchange.pending is none)
  visit.run(1)
  expect visit.caption() == "Osip has heard it all: d2–d4."
  visit.tab.click("Read")
  wait(200ms)
  expect visit.caption() == "3. d2–d4, repeated by Vera."
  expect visit.tab.texts(css(".groups b")) == ["d", "2", "d", "4", "queen"]
}
