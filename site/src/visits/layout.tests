// Where the words, the buttons and the panel lie, in windows of many shapes.
import shading { vec2 }
import test_tabs { BoundingBox, BrowserTab, css }
import ../controls { Controls }
import ../helpers { Visit, is_within }
import ../house/rooms
import ../landmarks { fools_night, on_main_pipe }
import ../lens
import ../story

with test_tabs

const widths = [320, 390, 568, 667, 844, 1199, 1200, 1920]
const heights = [280, 390, 520, 650, 815, 816, 1200]

// Everything but the canvas has to be in the window and off the rooms, and no words or buttons may
// lie on each other.
fn expect_rooms_in_plain_view(tab: BrowserTab, width: Int, height: Int) {
  tab.resize(width, height)
  camera = lens.camera(Controls().framing, vec2(F32(width), F32(height)))
  pixels = F32(width) / camera.size.x
  (corner, size) = (
    (rooms.indoors.center - rooms.indoors.size / 2 - camera.top_left) * pixels,
    rooms.indoors.size * pixels,
  )
  house = BoundingBox { x: corner.x, y: corner.y, width: size.x, height: size.y }
  for box in tab.bounding_boxes(css("main :not(canvas)")) {
    expect not box.overlaps(house)
    expect 0.0 <= box.x <= F64(width) - box.width and 0.0 <= box.y <= F64(height) - box.height
  }

  pieces = tab.bounding_boxes(css("h1, p, button"))
  for k, piece in pieces { expect not pieces[..k].any(other => other.overlaps(piece)) }
}

test "the last caption of a game leaves every room in view, on a phone held either way" {
  set_time_limit(12m)
  var visit = Visit(fools_night)
  visit.run(50)
  for (width, height) in [(844, 390), (390, 800), (1248, 896)] {
    expect_rooms_in_plain_view(visit.tab, width, height)
    expect visit.caption() == "Checkmate, and Osip wins. The boiler catches, but it won't last."
    expect visit.tab.texts(css(".score")) == ["1. f2–f3 e7–e5 2. g2–g4 Qd8–h4#"]
  }
}

test "the longest caption leaves every room in view, in a window of any shape" {
  set_time_limit(12m)
  var visit = Visit(has_touch_screen: each(false, true))
  visit.point(on_main_pipe, is_pressed: true)
  visit.run(20)
  visit.point(vec2(144, 28), is_pressed: true)
  visit.run_until(house => house.night.exchange.purpose == :repeat)
  visit.run(1)

  // A hidden tab has no frames, so the caption stays as it is.
  visit.tab.hide()
  for width in widths {
    for height in heights { expect_rooms_in_plain_view(visit.tab, width, height) }
  }

  expect visit.caption()
    == "Vera knocks the move again, twice as hard. "
      + "You're holding a side pipe, and the game goes by the copper one."
}

// The whole picture is fitted into the canvas, so no room is covered if that isn't.
fn expect_panel_beside_house(tab: BrowserTab, width: Int, height: Int) {
  tab.resize(width, height)
  window = BoundingBox { x: 0.0, y: 0.0, width: F64(width), height: F64(height) }
  (canvas, panel) = (tab.bounding_box(css("canvas")), tab.bounding_box(css("footer")))
  expect is_within(canvas, window) and is_within(panel, window) and not canvas.overlaps(panel)
  expect canvas.width > 0.39 * window.width and canvas.height > 0.37 * window.height
  pieces = tab.bounding_boxes(css(".caption, .switches button, .reader"))
  for k, piece in pieces {
    expect is_within(piece, panel) and not pieces[..k].any(other => other.overlaps(piece))
  }

  expect not tab.overflows_horizontally(css(".reader"))
}

test "the panel leaves every room in view, in a window of any shape" {
  set_time_limit(12m)
  var visit = Visit(fools_night, has_touch_screen: each(false, true))
  visit.switch_reading()
  for width in widths {
    for height in heights { expect_panel_beside_house(visit.tab, width, height) }
  }
}

test "each of night 8's seventy moves can be chosen, on a phone held either way" {
  set_time_limit(12m)
  (width, height) = each((1248, 896), (844, 390), (390, 800))
  var visit = Visit(8, has_touch_screen: width < 1000)
  visit.hurry_to_the_end()
  visit.switch_reading()
  (tab, talk) = (visit.tab, visit.twin.night.exchange)
  expect_panel_beside_house(tab, width, height)
  expect talk.turns().size == 70
  captions = List.filled_by(70, turn => {
    "{story.numbered(talk, turn)}, knocked by {if turn % 2 == 0 { "Vera" } else { "Osip" }}."
  })

  for turn in reverse 0..70 {
    tab.click(story.numbered(talk, turn))
    expect visit.caption() == captions[turn]
  }

  for turn in 1..70 {
    tab.press("tab")
    tab.press("enter")
    expect visit.caption() == captions[turn]
  }

  // The score scrolls to a move that's stepped to, and the card is all in view above it.
  for _ in 0..6 { tab.click("Earlier") }
  expect visit.caption() == "32… c2–c1=Q+, knocked by Osip."
  expect tab.texts(css(".groups b")) == ["c", "2", "c", "1", "queen"]
  expect is_within(tab.bounding_box(css("[aria-current=true]")), tab.bounding_box(css(".score")))
  frame = tab.bounding_box(css(".reader"))
  for box in tab.bounding_boxes(css(".steps, .fern, .groups span, .tally, .code, .score")) {
    expect is_within(box, frame) and box.height > 12.0
  }

  expect tab.bounding_box(css(".fern")).width > 340.0
}

test "on a phone that's too short for the whole panel, Earlier stays under the finger" {
  set_time_limit(12m)
  var visit = Visit(3, has_touch_screen: true)
  visit.tab.resize(320, 520)
  visit.switch_reading()
  before = visit.tab.bounding_box("Earlier")
  visit.tab.click("Earlier")
  expect visit.tab.bounding_box("Earlier") == before
  expect is_within(before, visit.tab.bounding_box(css(".reader")))
}
