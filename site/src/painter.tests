import shading { vec2 }
import test_tabs { css }
import ./chess/board
import ./draw/chessmen { outline }
import ./helpers { Visit }
import ./house/pipework { main_joints, place_of }
import ./landmarks { fools_night, on_main_pipe }
import ./scenery/fittings { is_bend }

with test_tabs

test "the house stands under the moon" {
  set_time_limit(12m)
  var visit = Visit()
  visit.look()
  (moon, sky) = (vec2(152, 5), vec2(6, 6))
  expect visit.brightness(moon) > 190 and visit.brightness(sky) < 70
  (pane, wallpaper) = (vec2(134.5, 50.6), vec2(139, 47))
  expect visit.redness(pane) < visit.redness(wallpaper) - 15
  (snowy_ridge, party_wall) = (vec2(80, 7), vec2(118, 30))
  expect visit.brightness(snowy_ridge) > 140 and visit.brightness(party_wall) < 30

  // No knock reaches the vacant flat, so its pipe has rime but its wall has no ferns.
  expect visit.median_brightness(List.filled_by(9, k => vec2(130 + F32(k), 41.4))) > 80
  expect List.filled_by(9, k => vec2(132 + F32(k), 39.6)).all(point => visit.brightness(point) < 60)
}

test "the residents are at home, in warmer colors than the walls" {
  set_time_limit(12m)
  var visit = Visit()
  visit.look()
  (scarf, cat, stargazer, quilt) = (vec2(65.9, 35.3), vec2(80, 31.2), vec2(98, 33), vec2(129, 33.5))
  for point in [scarf, cat, stargazer, quilt] { expect visit.redness(point) > 15 }
  (cradle, cello, tea_drinker) = (vec2(34, 57.5), vec2(59.8, 56.4), vec2(96.3, 55))
  for point in [cradle, cello, tea_drinker] { expect visit.redness(point) > 15 }
  (tent, gramophone, book) = (vec2(28, 75), vec2(50.5, 72.4), vec2(96.9, 73.9))
  for point in [tent, gramophone, book] { expect visit.redness(point) > 15 }
  (lantern, cold_firebox) = (vec2(51.4, 96), vec2(66.5, 94))
  expect visit.brightness(lantern) > 180 and visit.brightness(cold_firebox) < 30
}

test "the main pipe shines where there's a knock, and is plain copper ahead of them" {
  set_time_limit(12m)
  var visit = Visit()
  visit.run_until(house => 60 < house.night.exchange.signal.clock < 70)
  visit.look()
  patches = visit.twin.skin.patches

  // A bracket or an elbow hides the pipe behind it.
  bare = main_joints.filter(joint => not pipework.brackets.has(joint) and not is_bend(joint))
  struck = bare.filter(joint => patches[joint].quiet_ticks == 1)
  still = bare.filter(joint => patches[joint].quiet_ticks > 20)
  expect struck.size > 3 and struck.all(joint => visit.brightness(place_of(joint)) > 200)
  expect still.size > 40 and still.count(joint => visit.redness(place_of(joint)) < 20) <= 1
}

test "a message's ribs appear where the wall was bare" {
  set_time_limit(12m)
  var visit = Visit()
  message = visit.twin.night.message() + 1
  var foreseen = copy visit
  while foreseen.twin.night.message() <= message { foreseen.twin.step(0.2) }
  ribs = foreseen.ribs_of(message)
  visit.look()
  expect visit.median_brightness(ribs) < 90
  visit.run_until(house => house.night.message() > message)
  visit.look()
  expect visit.median_brightness(ribs) > 170
}

test "a held pipe brings a puzzled question, and then a thicker fern" {
  set_time_limit(12m)
  var visit = Visit()
  (veras_coat, osips_coat, question_mark) = (vec2(21.4, 32.6), vec2(138.6, 76.6), vec2(134.5, 68.9))
  visit.point(on_main_pipe, is_pressed: true)
  visit.run_until(house => house.night.exchange.purpose == :question)
  expect visit.caption() == "Osip waits, and listens. Your hand muffles the pipe."
  visit.point(vec2(6, 10))
  visit.look()
  expect visit.redness(veras_coat) > 40 and visit.redness(osips_coat) < -20
  expect visit.is_bright_violet(question_mark)
  expect visit.twin.night.exchange.turns().size == 4
  expect_boards_to_show_the_game(visit)

  visit.run(15)
  expect visit.caption() == "Osip knocks a puzzled question."
  visit.run_until(house => house.night.message() == 6)
  expect visit.caption() == "Vera knocks the move again, twice as hard."
  visit.run_until(house => house.night.exchange.pending is none)
  expect visit.caption() == "Osip has heard it all: d4×e5."

  // Each fern is measured at the same age, and beside its stem, where only a thick one is bright.
  visit.run_until(house => house.night.message() == 7)
  visit.look()
  repeated = visit.median_brightness(visit.ribs_of(6).map(rib => rib + 0.25))
  visit.run_until(house => house.night.message() == 9)
  visit.look()
  expect repeated > visit.median_brightness(visit.ribs_of(8).map(rib => rib + 0.25)) + 20
  expect not visit.is_bright_violet(question_mark)
}

fn expect_boards_to_show_the_game(visit: Visit) {
  visit.expect_boards_to_show(visit.twin.night.exchange.game_of(:upstairs).board)
}

test "both boards show the game, and the piece waits for the last knock" {
  set_time_limit(12m)
  var visit = Visit()
  visit.run_until(house => 8 <= house.night.exchange.signal.heard.size <= 10)
  visit.look()
  turns = visit.twin.night.exchange.turns().size
  expect_boards_to_show_the_game(visit)
  (first_pip, last_pip) = (vec2(112.35, 79), vec2(125.65, 79))
  expect visit.brightness(first_pip) > 190 and visit.brightness(last_pip) < 70

  visit.run_until(house => house.night.exchange.turns().size > turns)
  visit.run(4)
  visit.look()
  expect_boards_to_show_the_game(visit)
}

test "each kind of piece has its own outline" {
  set_time_limit(12m)
  var visit = Visit()
  visit.look()
  for file, kind in [board.Kind.rook, :knight, :bishop, :queen, :king] {
    for k in 0..36 {
      offset = vec2(F32(k % 6) - 2.5, F32(k / 6) - 2.5) * 0.09
      is_ink = visit.brightness(vec2(34.35, 19.95) + (vec2(F32(file), 0) + offset) * 1.9) < 70
      distance = outline(kind, offset)
      expect distance.abs() < 0.06 or is_ink == (distance < 0)
    }
  }
}

test "a rub clears the frost, which runs down in beads and hangs in icicles" {
  set_time_limit(12m)
  var visit = Visit()
  rubbed = visit.ribs_of(3).filter(rib => (rib.y - 50).abs() < 2 and rib.x < 120)
  visit.look()
  expect visit.median_brightness(rubbed) > 160 and visit.redness(vec2(134, 50)) < 0

  visit.point(vec2(8, 50), is_pressed: true)
  visit.run(1)
  visit.point(vec2(134, 50), is_pressed: true)
  visit.run(2)
  visit.look()
  expect visit.median_brightness(rubbed) < 90 and visit.redness(vec2(134, 50)) > 70
  beads = visit.twin.water.runnels.flat_map(strip => strip.beads.map(bead => vec2(strip.x, bead.y)))
  expect visit.median_brightness(beads) > 140

  visit.run(40)
  visit.look()
  icicles = visit.twin.water.runnels.flat_map(strip => {
    strip.icicles.filter(icicle => icicle.drops > 1).map(icicle => vec2(strip.x, icicle.y + 0.7))
  })

  expect visit.median_brightness(beads) < 90 and visit.median_brightness(icicles) > 160
}

test "the boiler burns when a game is over, and clears the walls" {
  set_time_limit(12m)
  var visit = Visit(fools_night)
  (ribs, firebox) = (visit.ribs_of(2), vec2(66.5, 94))
  visit.look()
  expect visit.median_brightness(ribs) > 160 and visit.brightness(firebox) < 30
  expect visit.caption() == "Checkmate, and Osip wins."
  expect visit.tab.texts(css(".score")) == ["1. f2–f3 e7–e5 2. g2–g4 Qd8–h4#"]
  visit.run(135)
  visit.look()
  expect visit.median_brightness(ribs) < 110 and visit.brightness(firebox) > 180
}
