import test_tabs { BoundingBox, BrowserTab, becomes_true, css, open_tab, wait }
import ./chess/board
import ./draw/chessmen { outline }
import ./helpers { Visit, pixel_of }
import ./house/pipework { main_joints, place_of }
import ./house/rooms { indoors }
import ./landmarks { fools_night, on_main_pipe, on_stopcock }
import ./scenery/fittings { is_bend }

with test_tabs

test "a browser with no GPU is told what's missing" {
  tab = open_tab("/")
  expect tab.is_visible("This page needs WebGPU.")
  tab.click("Read")
  wait(10s)
  expect tab.is_visible("This page needs WebGPU.")
}

test "the house stands under the moon" {
  set_time_limit(12m)
  var visit = Visit()
  visit.look()
  (moon, sky) = (vec2(152, 5), vec2(6, 6))
  expect visit.brightness(moon) > 190 and visit.brightness(sky) < 70
  (pane, wallpaper) = (vec2(134.5, 50.6), vec2(139, 47))
  expect visit.redness(pane) < visit.redness(wallpaper) - 15
  (snowy_ridge, party_wall) = (vec2(80, 7), vec2(118, 30))
  expect visit.brightness(snowy_ridge) > 140 and visit.brightness(party_wall) < 30

  // No knock reaches the vacant flat, so its pipe has rime but its wall has no ferns.
  expect visit.median_brightness(List.filled_by(9, k => vec2(130 + F32(k), 41.4))) > 80
  expect List.filled_by(9, k => vec2(132 + F32(k), 39.6)).all(point => visit.brightness(point) < 60)
}

test "the main pipe shines where there's a knock, and is plain copper ahead of them" {
  set_time_limit(12m)
  var visit = Visit()
  visit.run_until(house => 60 < house.night.exchange.signal.clock < 70)
  visit.look()
  patches = visit.twin.skin.patches

  // A bracket or an elbow hides the pipe behind it.
  bare = main_joints.filter(joint => not pipework.brackets.has(joint) and not is_bend(joint))
  struck = bare.filter(joint => patches[joint].quiet_ticks == 1)
  still = bare.filter(joint => patches[joint].quiet_ticks > 20)
  expect struck.size > 3 and struck.all(joint => visit.brightness(place_of(joint)) > 200)
  expect still.size > 40 and still.count(joint => visit.redness(place_of(joint)) < 20) <= 1
}

test "a message's ribs appear where the wall was bare" {
  set_time_limit(12m)
  var visit = Visit()
  message = visit.twin.night.message + 1
  var foreseen = copy visit
  while foreseen.twin.night.message <= message { foreseen.twin.step(0.2) }
  ribs = foreseen.ribs_of(message)
  visit.look()
  expect visit.median_brightness(ribs) < 90
  visit.run_until(house => house.night.message > message)
  visit.look()
  expect visit.median_brightness(ribs) > 170
}

fn expect_boards_to_show_the_game(visit: Visit) {
  visit.expect_boards_to_show(visit.twin.night.exchange.game_of(:upstairs).board)
}

test "both boards show the game, and the piece waits for the last knock" {
  set_time_limit(12m)
  var visit = Visit()
  visit.run_until(house => 8 <= house.night.exchange.signal.heard.size <= 10)
  visit.look()
  turns = visit.twin.night.exchange.turns().size
  expect_boards_to_show_the_game(visit)
  (first_pip, last_pip) = (vec2(112.35, 79), vec2(125.65, 79))
  expect visit.brightness(first_pip) > 190 and visit.brightness(last_pip) < 70

  visit.run_until(house => house.night.exchange.turns().size > turns)
  visit.run(4)
  visit.look()
  expect_boards_to_show_the_game(visit)
}

test "a rub clears the frost, which runs down in beads and hangs in icicles" {
  set_time_limit(12m)
  var visit = Visit()
  rubbed = visit.ribs_of(3).filter(rib => (rib.y - 50).abs() < 2 and rib.x < 120)
  visit.look()
  expect visit.median_brightness(rubbed) > 160 and visit.redness(vec2(134, 50)) < 0

  visit.point(vec2(8, 50), is_pressed: true)
  visit.run(1)
  visit.point(vec2(134, 50), is_pressed: true)
  visit.run(2)
  visit.look()
  expect visit.median_brightness(rubbed) < 90 and visit.redness(vec2(134, 50)) > 70
  beads = visit.twin.water.runnels.flat_map(strip => strip.beads.map(bead => vec2(strip.x, bead.y)))
  expect visit.median_brightness(beads) > 140

  visit.run(40)
  visit.look()
  icicles = visit.twin.water.runnels.flat_map(strip => {
    strip.icicles.filter(icicle => icicle.drops > 1).map(icicle => vec2(strip.x, icicle.y + 0.7))
  })

  expect visit.median_brightness(beads) < 90 and visit.median_brightness(icicles) > 160
}

test "a held pipe brings a puzzled question, and then a thicker fern" {
  set_time_limit(12m)
  var visit = Visit()
  (veras_coat, osips_coat, question_mark) = (vec2(21.4, 32.6), vec2(138.6, 76.6), vec2(134.5, 68.9))
  visit.point(on_main_pipe, is_pressed: true)
  visit.run_until(house => house.night.exchange.purpose == :question)
  expect visit.caption() == "Osip waits, and listens. Your hand muffles the pipe."
  visit.point(vec2(6, 10))
  visit.look()
  expect visit.redness(veras_coat) > 40 and visit.redness(osips_coat) < -20
  expect visit.is_bright_violet(question_mark)
  expect visit.twin.night.exchange.turns().size == 4
  expect_boards_to_show_the_game(visit)

  visit.run(15)
  expect visit.caption() == "Osip knocks a puzzled question."
  visit.run_until(house => house.night.message == 6)
  expect visit.caption() == "Vera knocks the move again, twice as hard."
  visit.run_until(house => house.night.exchange.pending is none)
  expect visit.caption() == "Osip has heard it all: d4×e5."

  // Each fern is measured at the same age, and beside its stem, where only a thick one is bright.
  visit.run_until(house => house.night.message == 7)
  visit.look()
  repeated = visit.median_brightness(visit.ribs_of(6).map(rib => rib + 0.25))
  visit.run_until(house => house.night.message == 9)
  visit.look()
  expect repeated > visit.median_brightness(visit.ribs_of(8).map(rib => rib + 0.25)) + 20
  expect not visit.is_bright_violet(question_mark)
}

test "the residents are at home, in warmer colors than the walls" {
  set_time_limit(12m)
  var visit = Visit()
  visit.look()
  (scarf, cat, stargazer, quilt) = (vec2(65.9, 35.3), vec2(80, 31.2), vec2(98, 33), vec2(129, 33.5))
  for point in [scarf, cat, stargazer, quilt] { expect visit.redness(point) > 15 }
  (cradle, cello, tea_drinker) = (vec2(34, 57.5), vec2(59.8, 56.4), vec2(96.3, 55))
  for point in [cradle, cello, tea_drinker] { expect visit.redness(point) > 15 }
  (tent, gramophone, book) = (vec2(28, 75), vec2(50.5, 72.4), vec2(96.9, 73.9))
  for point in [tent, gramophone, book] { expect visit.redness(point) > 15 }
  (lantern, cold_firebox) = (vec2(51.4, 96), vec2(66.5, 94))
  expect visit.brightness(lantern) > 180 and visit.brightness(cold_firebox) < 30
}

test "the boiler burns when a game is over, and clears the walls" {
  set_time_limit(12m)
  var visit = Visit(fools_night)
  (ribs, firebox) = (visit.ribs_of(2), vec2(66.5, 94))
  visit.look()
  expect visit.median_brightness(ribs) > 160 and visit.brightness(firebox) < 30
  expect visit.caption() == "Checkmate, and Osip wins."
  expect visit.tab.texts(css(".score")) == ["1. f2–f3 e7–e5 2. g2–g4 Qd8–h4#"]
  visit.run(135)
  visit.look()
  expect visit.median_brightness(ribs) < 110 and visit.brightness(firebox) > 180
}

test "zooming in enlarges the middle of the house" {
  set_time_limit(12m)
  var visit = Visit()
  visit.tab.click("Zoom in")
  visit.look()

  // The middle of the picture is (80, 53), so the cat at (80, 31) moves up to where the roof was.
  expect visit.redness(vec2(80, 9)) > 15
}

test "the night can be hurried with the sound on, and outlasts a lost GPU" {
  set_time_limit(12m)
  var visit = Visit()
  visit.tab.click("Sound")
  visit.tab.click("Hurry")
  wait(3s)
  sheet: List<Text> = ["1. d2–d4 d7–d6 2. Bc1–e3 e7–e5 3. d4×e5"]
  expect visit.tab.texts(css(".score")) == sheet
  expect visit.tab.attribute("Sound", "aria-pressed") == "true"

  visit.tab.click("Hurry")
  visit.tab.lose_gpu(missing_for: 1s)
  wait(3s)
  visit.look()
  expect visit.tab.texts(css(".score")) == sheet
  expect visit.median_brightness(visit.ribs_of(3)) > 160
}

const lost_words = "The picture is lost for now. The night will wait."

test "while the GPU is away for ten seconds, the caption says that the night will wait" {
  set_time_limit(12m)
  var visit = Visit(3)
  visit.run(1)
  sheet = visit.tab.texts(css(".score"))
  visit.tab.lose_gpu(missing_for: 10s)
  for time in [1s, 4s] {
    wait(time)
    expect visit.caption() == lost_words
  }

  expect becomes_true(8s, () => visit.caption() != lost_words)
  expect visit.caption() == "Vera knocks a move." and visit.tab.texts(css(".score")) == sheet
  expect sheet == ["1. c2–c4 e7–e6 2. Ng1–f3 Ng8–f6"]
}

// A hidden tab has no frames, so its picture stays lost even once there's a GPU.
test "the caption says that the picture is lost from each loss until the next frame, and only then" {
  set_time_limit(12m)
  var visit = Visit(3)
  tab = visit.tab
  (was_reading, is_reading) = (each(false, true), each(false, true))
  visit.run(1)
  for (missing_for, is_hidden) in [(0s, true), (3s, false), (5s, true)] {
    if visit.is_reading != was_reading { visit.switch_reading() }
    tab.lose_gpu(missing_for)
    if visit.is_reading != is_reading { visit.switch_reading() }
    if is_hidden { tab.hide() }
    for _ in 0..missing_for.ms() / 500 + if is_hidden { 6 } else { 0 } {
      wait(500ms)
      expect visit.caption() == lost_words
    }

    if is_hidden { tab.show() }
    expect becomes_true(3s, () => visit.caption() != lost_words)
    expect visit.caption()
      == if is_reading { "2… Ng8–f6, knocked by Osip." } else { "Vera knocks a move." }
  }
}

test "each kind of piece has its own outline" {
  set_time_limit(12m)
  var visit = Visit()
  visit.look()
  for file, kind in [board.Kind.rook, :knight, :bishop, :queen, :king] {
    for k in 0..36 {
      offset = vec2(F32(k % 6) - 2.5, F32(k / 6) - 2.5) * 0.09
      is_ink = visit.brightness(vec2(34.35, 19.95) + (vec2(F32(file), 0) + offset) * 1.9) < 70
      distance = outline(kind, offset)
      expect distance.abs() < 0.06 or is_ink == (distance < 0)
    }
  }
}

// The page says in its caption whether the main pipe is held, so these tests draw nothing.
fn is_pipe_held(edit visit: Visit) -> Bool {
  visit.run(1)
  visit.caption().ends_with("Your hand muffles the pipe.")
}

test "a mouse holds the pipe only while its button is down" {
  set_time_limit(12m)
  var visit = Visit()
  visit.point(on_main_pipe)
  expect not is_pipe_held(edit visit)
  visit.point(on_main_pipe, is_pressed: true)
  expect is_pipe_held(edit visit)
  visit.point(vec2(56, 50), is_pressed: true)
  expect not is_pipe_held(edit visit)
  visit.point(on_main_pipe, is_pressed: true)
  expect is_pipe_held(edit visit)
  visit.point(on_main_pipe)
  expect not is_pipe_held(edit visit)
}

// There's no pointerup if the click opens the browser's menu, or while a second button is down.
test "however a press ends, the hand lets go, and stays open as it moves on" {
  set_time_limit(12m)
  var visit = Visit()
  visit.point(on_main_pipe, is_pressed: true)
  expect is_pipe_held(edit visit)
  ending = each("pointerup", "pointercancel", "pointerleave", "mouseup", "contextmenu")
  visit.tab.fire_event(css("canvas"), ending)
  expect not is_pipe_held(edit visit)
  (x, y) = pixel_of(vec2(60, 42))
  visit.tab.point_at(css("canvas"), x, y)
  expect not is_pipe_held(edit visit)
}

test "a pointer that leaves the page lets go of the pipe, and the move gets through" {
  set_time_limit(12m)
  var visit = Visit()
  visit.point(vec2(104, 75), is_pressed: true)
  expect is_pipe_held(edit visit)
  visit.tab.fire_event(css("canvas"), "pointerleave")
  expect not is_pipe_held(edit visit)
  wait(10s)
  expect visit.tab.texts(css(".score")) == ["1. d2–d4 d7–d6 2. Bc1–e3 e7–e5 3. d4×e5"]
}

test "a finger holds the pipe until it's lifted, interrupted or joined by another" {
  set_time_limit(12m)
  var visit = Visit()
  (x, y) = pixel_of(on_main_pipe)
  visit.tab.finger_down(css("canvas"), x, y)
  expect is_pipe_held(edit visit)
  visit.tab.finger_up()
  expect not is_pipe_held(edit visit)

  visit.tab.finger_down(css("canvas"), x, y)
  expect is_pipe_held(edit visit)
  visit.tab.cancel_touch()
  expect not is_pipe_held(edit visit)

  visit.tab.finger_down(css("canvas"), x, y)
  expect is_pipe_held(edit visit)
  visit.tab.finger_down(css("canvas"), x + 16, y, finger: 2)
  expect not is_pipe_held(edit visit)
}

test "after two fingers have zoomed in, the pipe is held where it now appears" {
  set_time_limit(12m)
  var visit = Visit()

  // This doubles the picture about its middle, so the pipe at y = 42 appears at y = 31.
  (x, y) = pixel_of(vec2(80, 53))
  visit.tab.finger_down(css("canvas"), x, y)
  visit.tab.finger_down(css("canvas"), x + 100, y, finger: 2)
  visit.tab.finger_move(css("canvas"), x + 200, y, finger: 2)
  visit.tab.finger_up(finger: 2)
  visit.tab.finger_up()
  visit.point(vec2(40, 31), is_pressed: true)
  expect is_pipe_held(edit visit)
  visit.point(vec2(40, 42), is_pressed: true)
  expect not is_pipe_held(edit visit)
}

test "at full zoom, the copper is held from its edge, and not from the fern below it" {
  set_time_limit(12m)
  var visit = Visit(3)

  // These bring (98.2, 19.4) to the middle, at (80, 53), and enlarge the house six times about it.
  for (key, times) in [("+", 3), ("right", 7), ("up", 18)] {
    for _ in 0..times { visit.tab.press(key) }
  }

  for (at, is_held) in [(vec2(98, 22.4), false), (vec2(99, 20.5), true), (vec2(99, 22.4), false)] {
    visit.point(vec2(80, 53) + (at - vec2(98.2, 19.4)) * 6, is_pressed: true)
    expect is_pipe_held(edit visit) == is_held
  }
}

test "the hand is gone once the mouse has moved off the picture" {
  set_time_limit(12m)
  var visit = Visit()
  pane = vec2(134, 50)
  visit.point(pane)
  visit.look()
  expect visit.redness(pane) > 70
  visit.tab.hover("Hurry")
  visit.look()
  expect visit.redness(pane) < 0
}

test "a hand that turns up across the house hasn't melted the frost in between" {
  set_time_limit(12m)
  var visit = Visit()
  between = visit.ribs_of(3).filter(rib => (rib.y - 50).abs() < 1)
  (x, y) = pixel_of(vec2(154, 50))
  visit.point(vec2(6, 50))
  visit.run(1)
  is_by_finger = each(true, false)
  if is_by_finger {
    visit.tab.finger_down(css("canvas"), x, y)
  } else {
    visit.tab.lose_gpu(missing_for: 1s)
    for corner in [vec2(6, 2), vec2(154, 2), vec2(154, 50)] { visit.point(corner) }
  }

  wait(4s)
  visit.look()
  expect visit.median_brightness(between) > 160
}

test "the keys move the view wherever the focus is" {
  tab = open_tab("/")
  for _ in 0..each(0..5) { tab.press("tab") }
  tab.press("+")
  expect tab.is_enabled("Zoom out")
  tab.press("-")
  expect tab.is_disabled("Zoom out")
}

test "the wheel zooms in, and an arrow moves the pipe to a hand that's waiting above it" {
  set_time_limit(12m)
  var visit = Visit()
  visit.tab.scroll_by(css("canvas"), 0, -300)
  expect visit.tab.is_enabled("Zoom out")
  visit.tab.press("0")

  // Doubled, the pipe at y = 42 appears at y = 31. An arrow moves it by a tenth of the window.
  visit.tab.press("+")
  visit.point(vec2(40, 31 - 11.2), is_pressed: true)
  expect not is_pipe_held(edit visit)
  visit.tab.press("down")
  expect is_pipe_held(edit visit)
}

// The fingers land on the copper, beside the stargazer's ferns.
test "a pinch zooms in, and the move that's being knocked still arrives" {
  set_time_limit(12m)
  tab = Visit(3).tab
  wait(2s)
  if each(false, true) { tab.click("Hurry") }
  tab.set_frame_rate(30)
  wait(200ms)
  (x, y) = pixel_of(vec2(102, 20))
  tab.finger_down(css("canvas"), x, y)
  wait(100ms)
  expect tab.texts(css(".caption")) == ["Vera knocks a move."]
  tab.finger_down(css("canvas"), x + 40, y, finger: 2)
  tab.set_frame_rate(5)
  tab.finger_move(css("canvas"), x + 80, y, finger: 2)
  tab.finger_up(finger: 2)
  tab.finger_move(css("canvas"), x - 60, y + 40)
  wait(200ms)
  tab.finger_up()
  expect tab.is_enabled("Zoom out")
  expect becomes_true(8s, () => not tab.has_text(css(".caption"), "Vera knocks a move."))
  expect tab.has_text(css(".caption"), "Osip has heard it all")
}

test "a tap between two frames clears the ribs under it" {
  set_time_limit(12m)
  var visit = Visit()
  middle = visit.ribs_of(3)[3 * 15 + 7]
  tapped = visit.ribs_of(3).filter(rib => (rib - middle).length() < 3)
  visit.look()
  expect visit.median_brightness(tapped) > 160
  (x, y) = pixel_of(middle)
  visit.tab.finger_down(css("canvas"), x, y)
  wait(50ms)
  visit.tab.finger_up()
  wait(3950ms)
  visit.look()
  expect visit.median_brightness(tapped) < 90
}

fn opening_at(tab: BrowserTab, address: Str) -> Text {
  tab.visit(address)
  wait(200ms)
  tab.texts(css(".score")).join("")
}

test "the first parameter that's named night chooses it, wherever that stands" {
  set_time_limit(12m)
  (tab, seventh) = (Visit().tab, "1. d2–d4 Nb8–c6 2. Ng1–f3 Nc6×d4")
  for query in "night=7&x=1 x=1&night=7 night=7#a midnight=3&night=7 night=7&night=3".words() {
    expect opening_at(tab, "/?{query}") == seventh
  }

  for query in "night=x&night=7 night&night=7 night=7.0 midnight=7 x=?night=7 x#?night=7".words() {
    opening = opening_at(tab, "/?{query}")
    expect opening.starts_with("1. ") and opening != seventh
  }
}

// Everything but the canvas has to be in the window and off the rooms, and no words or buttons may
// lie on each other.
fn expect_rooms_in_plain_view(tab: BrowserTab, width: Int, height: Int) {
  tab.resize(width, height)
  camera = lens.camera(Controls().framing, vec2(F32(width), F32(height)))
  pixels = F32(width) / camera.size.x
  (corner, size) =
    ((indoors.center - indoors.size / 2 - camera.top_left) * pixels, indoors.size * pixels)
  house = BoundingBox { x: corner.x, y: corner.y, width: size.x, height: size.y }
  for box in tab.bounding_boxes(css("main :not(canvas)")) {
    expect not box.overlaps(house)
    expect 0.0 <= box.x <= F64(width) - box.width and 0.0 <= box.y <= F64(height) - box.height
  }

  pieces = tab.bounding_boxes(css("h1, p, button"))
  for k, piece in pieces { expect not pieces[..k].any(other => other.overlaps(piece)) }
}

test "the last caption of a game leaves every room in view, on a phone held either way" {
  set_time_limit(12m)
  var visit = Visit(fools_night)
  visit.run(50)
  for (width, height) in [(844, 390), (390, 800), (1248, 896)] {
    expect_rooms_in_plain_view(visit.tab, width, height)
    expect visit.caption() == "Checkmate, and Osip wins. The boiler catches, but it won't last."
    expect visit.tab.texts(css(".score")) == ["1. f2–f3 e7–e5 2. g2–g4 Qd8–h4#"]
  }
}

test "the longest caption leaves every room in view, in a window of any shape" {
  set_time_limit(12m)
  var visit = Visit(has_touch_screen: each(false, true))
  visit.point(on_main_pipe, is_pressed: true)
  visit.run(20)
  visit.point(vec2(144, 28), is_pressed: true)
  visit.run_until(house => house.night.exchange.purpose == :repeat)
  visit.run(1)

  // A hidden tab has no frames, so the caption stays as it is.
  visit.tab.hide()
  for width in [320, 390, 568, 667, 844, 1199, 1200, 1920] {
    for height in [280, 390, 520, 650, 815, 816, 1200] {
      expect_rooms_in_plain_view(visit.tab, width, height)
    }
  }

  expect visit.caption()
    == "Vera knocks the move again, twice as hard. "
      + "You're holding a side pipe, and the game goes by the copper one."
}

test "the boiler waits for as long as Read is on" {
  set_time_limit(12m)
  var visit = Visit(fools_night)
  visit.run(10)
  visit.tab.click("Read")
  wait(1m)
  expect visit.caption() == "2… Qd8–h4#, knocked by Osip." and visit.tab.is_disabled("Later")
  expect visit.tab.attribute("Read", "aria-pressed") == "true"
  visit.tab.click("Read")
  visit.run(29)
  expect visit.caption() == "Checkmate, and Osip wins."
  visit.run(2)
  expect visit.caption() == "Checkmate, and Osip wins. The boiler catches, but it won't last."
}

fn greenness(visit: Visit, point: Vec2) -> Int {
  seen = visit.color(point)
  seen.g - max(seen.r, seen.b)
}

test "the stopcock is red and across its pipe when it's shut, and green and along it when it's open" {
  set_time_limit(12m)
  var visit = Visit(3)
  (across, along) = ([vec2(124, 39.6), vec2(124, 44.4)], [vec2(121.6, 42), vec2(126.4, 42)])
  visit.look()
  expect across.all(point => visit.redness(point) > 100)
  expect along.all(point => visit.redness(point) < 0 and greenness(visit, point) < 0)

  // The break is mended, and the other three are no redder than the iron of their pipes.
  expect visit.brightness(vec2(126.4, 42)) > visit.brightness(vec2(126.4, 45)) + 20
  for wheel in [vec2(76, 48), vec2(76, 70), vec2(20, 92)] { expect visit.redness(wheel) < 0 }

  visit.turn_stopcock()
  visit.look()
  expect along.all(point => greenness(visit, point) > 50)
  expect across.all(point => visit.redness(point) < 0 and greenness(visit, point) < 0)
}

test "the caption says that the stopcock is shut until the button lifts, hurried or not" {
  set_time_limit(12m)
  var visit = Visit(3)
  if each(false, true) { visit.tab.click("Hurry") }
  for is_pressed in [false, true] {
    visit.point(on_stopcock, is_pressed)
    visit.run(1)
    expect visit.caption() == "Vera knocks a move. The vacant flat's stopcock is shut."
  }

  visit.point(on_stopcock)
  visit.run(1)
  expect visit.caption() == "Vera knocks a move. The vacant flat's stopcock is open."
}

fn is_stopcock_open(edit visit: Visit) -> Bool {
  visit.point(on_stopcock)
  visit.run(1)
  is_open = visit.caption().ends_with(" The vacant flat's stopcock is open.")
  expect is_open or visit.caption().ends_with(" The vacant flat's stopcock is shut.")
  is_open
}

test "a near miss, a drag, a pinch, a gray stopcock and the glass turn nothing, but a tap does" {
  set_time_limit(12m)
  var visit = Visit(3)
  (tab, canvas) = (visit.tab, css("canvas"))
  (x, y) = pixel_of(on_stopcock)
  for at in [vec2(124, 47), vec2(76, 48), vec2(76, 70), vec2(20, 92)] {
    visit.click_at(at)
    expect not is_stopcock_open(edit visit)
  }

  visit.point(vec2(119, 42), is_pressed: true)
  visit.point(on_stopcock)
  expect not is_stopcock_open(edit visit)
  tab.finger_down(canvas, x - 40, y)
  tab.finger_move(canvas, x, y)
  tab.finger_up()
  expect not is_stopcock_open(edit visit)

  tab.finger_down(canvas, x, y)
  tab.finger_down(canvas, x + 16, y, finger: 2)
  tab.finger_up(finger: 2)
  tab.finger_up()
  expect not is_stopcock_open(edit visit)

  visit.switch_reading()
  visit.click_at(on_stopcock)
  visit.switch_reading()
  expect not is_stopcock_open(edit visit)

  for is_open in [true, false] {
    tab.finger_down(canvas, x - 24, y)
    tab.finger_up()
    expect is_stopcock_open(edit visit) == is_open
  }
}

test "on a phone, a finger that rubs the stopcock leaves it shut, and one that slips opens it" {
  set_time_limit(12m)
  var visit = Visit(3, has_touch_screen: true)
  (tab, canvas) = (visit.tab, css("canvas"))
  tab.resize(390, 800)
  (x, y) = pixel_of(on_stopcock, vec2(390, 800))
  for (offsets, state) in [([-8.75, 8.75, 0.0], "shut"), ([1.0, 2.0, 3.75], "open")] {
    tab.finger_down(canvas, x, y)
    for offset in offsets { tab.finger_move(canvas, x + offset, y) }
    tab.finger_up()
    tab.point_at(canvas, x, y)
    wait(200ms)
    expect visit.caption().ends_with("The vacant flat's stopcock is {state}.")
  }
}

test "a press doesn't turn the stopcock if the view has moved meanwhile, even there and back" {
  set_time_limit(12m)
  var visit = Visit(3)
  tab = visit.tab
  tab.press("+")
  tab.point_at(css("canvas"), 1168, 272)
  presses: List<(List<Text>, Text)> = [
    (["right"], "shut"),
    ([], "open"),
    (["left", "right"], "open"),
  ]
  for (keys, state) in presses {
    tab.pointer_down()
    for key in keys { tab.press(key) }
    wait(200ms)
    tab.pointer_up()
    wait(200ms)
    expect visit.caption().ends_with("The vacant flat's stopcock is {state}.")
  }
}

test "a hand that lets go of the side pipe leaves the stopcock open" {
  set_time_limit(12m)
  var visit = Visit(3)
  visit.run_until(house => house.night.message == 5)
  visit.click_at(on_stopcock)
  visit.run(1)
  expect visit.caption() == "Osip is thinking. The vacant flat's stopcock is open."
  visit.point(vec2(118, 42), is_pressed: true)
  visit.run_until(house => house.night.exchange.pending is none)
  visit.point(vec2(118, 42))
  visit.run(1)
  expect visit.caption() == "Vera has heard it all: Bf8–b4+." and is_stopcock_open(edit visit)
}

test "no pinch or double tap magnifies the page, wherever it starts" {
  set_time_limit(12m)
  var visit = Visit(3, has_touch_screen: true)
  (tab, (width, height)) = (visit.tab, each((390, 800), (844, 390), (1248, 896)))
  tab.resize(width, height)
  is_reading = each(false, true)
  if is_reading { visit.switch_reading() }
  parts = "canvas, h1, .caption, .switches button, .steps, .fern, .groups, .code, .score"
  for part in tab.bounding_boxes(css(parts)) {
    (x, y) = (part.x + part.width / 2, part.y + part.height / 2)
    expect not visit.is_magnified_by_spread(x, y, from: 12, to: 300)
    for _ in 0..2 {
      tab.finger_down(css("html"), x, y)
      tab.finger_up()
    }

    wait(400ms)
    expect tab.bounding_box(css("html")).width == F64(width)
  }
}
