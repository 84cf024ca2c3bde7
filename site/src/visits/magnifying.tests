// Fingers zoom the house, and never the page itself. test/trackpad.py tries a trackpad.
import test_tabs { BoundingBox, BrowserTab, css, wait }
import ../helpers { Visit, is_within }

with test_tabs

fn middle_of(box: BoundingBox) -> (F64, F64) { (box.x + box.width / 2, box.y + box.height / 2) }

fn flick(tab: BrowserTab, x: F64, from: F64, to: F64) {
  tab.finger_down(css("html"), x, from)
  tab.finger_move(css("html"), x, to)
  tab.finger_up()
}

// Spreads two fingers sideways from a pixel, as far as the window allows, and returns whether that
// magnified the page itself. A test's tab undoes that as they lift, though a phone doesn't.
fn Visit.is_magnified_by_spread(self, x: F64, y: F64, from: F64, to: F64) -> Bool {
  (window, before) = (css("html"), @tab.bounding_box(css("html")))
  @tab.finger_down(window, x - from / 2, y)
  @tab.finger_down(window, x + from / 2, y, finger: 2)
  @tab.finger_move(window, max(x - to / 2, 1), y)
  @tab.finger_move(window, min(x + to / 2, before.width - 1), y, finger: 2)
  after = @tab.bounding_box(window)
  @tab.finger_up(finger: 2)
  @tab.finger_up()
  after != before
}

test "no pinch or double tap magnifies the page, wherever it starts" {
  set_time_limit(12m)
  var visit = Visit(3, has_touch_screen: true)
  (tab, (width, height)) = (visit.tab, each((390, 800), (844, 390), (1248, 896)))
  tab.resize(width, height)
  is_reading = each(false, true)
  if is_reading { visit.switch_reading() }
  parts = "canvas, h1, .caption, .switches button, .steps, .fern, .groups, .code, .score"
  for part in tab.bounding_boxes(css(parts)) {
    (x, y) = middle_of(part)
    expect not visit.is_magnified_by_spread(x, y, from: 12, to: 300)
    for _ in 0..2 {
      tab.finger_down(css("html"), x, y)
      tab.finger_up()
    }

    wait(400ms)
    expect tab.bounding_box(css("html")).width == F64(width)
  }
}

test "a pinch on the card or the buttons doesn't magnify the page, and Read stays in reach" {
  set_time_limit(12m)
  var visit = Visit(3, has_touch_screen: true)
  tab = visit.tab
  tab.resize(390, 800)
  tab.tap("Read")
  wait(200ms)
  expect not visit.is_magnified_by_spread(195, 470, from: 80, to: 360)
  flick(tab, 200, from: 250, to: 700)
  tab.tap("Read")
  expect tab.attribute("Read", "aria-pressed") == "false"

  hurry = tab.bounding_box("Hurry")
  expect not visit.is_magnified_by_spread(hurry.x + hurry.width, hurry.y + 15, from: 80, to: 300)

  tab.resize(844, 390)
  visit.switch_reading()
  (x, y) = middle_of(tab.bounding_box(css(".spelling")))
  expect not visit.is_magnified_by_spread(x, y, from: 80, to: 360)
}

test "while Read is on, two fingers zoom the house, and one scrolls the score and the panel" {
  set_time_limit(12m)
  var visit = Visit(3, has_touch_screen: true)
  tab = visit.tab
  visit.hurry_to_the_end()
  tab.resize(390, 800)
  visit.switch_reading()
  expect tab.is_disabled("Zoom out")
  expect not visit.is_magnified_by_spread(195, 150, from: 80, to: 360)
  expect tab.is_enabled("Zoom out")

  tab.resize(844, 390)
  visit.switch_reading()
  visit.switch_reading()
  score = tab.bounding_box(css(".score"))
  expect not is_within(tab.bounding_box("1. c2–c4"), score)
  for _ in 0..8 { flick(tab, middle_of(score).0, from: score.y + 10, to: 385) }
  expect is_within(tab.bounding_box("1. c2–c4"), score)
  tab.tap("1. c2–c4")
  expect visit.caption() == "1. c2–c4, knocked by Vera."

  tab.resize(320, 520)
  card = tab.bounding_box(css(".spelling"))
  flick(tab, 160, from: middle_of(card).1, to: card.y - 60)
  expect tab.bounding_box(css(".spelling")).y < card.y - 10
}
