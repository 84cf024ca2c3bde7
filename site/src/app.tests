import test_tabs { BrowserTab, css, wait }
import ./helpers { Visit }

with test_tabs

fn opening_at(tab: BrowserTab, address: Str) -> Text {
  tab.visit(address)
  wait(200ms)
  tab.texts(css(".score")).join("")
}

test "the first parameter that's named night chooses it, wherever that stands" {
  set_time_limit(12m)
  (tab, seventh) = (Visit().tab, "1. d2–d4 Nb8–c6 2. Ng1–f3 Nc6×d4")
  for query in "night=7&x=1 x=1&night=7 night=7#a midnight=3&night=7 night=7&night=3".words() {
    expect opening_at(tab, "/?{query}") == seventh
  }

  for query in "night=x&night=7 night&night=7 night=7.0 midnight=7 x=?night=7 x#?night=7".words() {
    opening = opening_at(tab, "/?{query}")
    expect opening.starts_with("1. ") and opening != seventh
  }
}
