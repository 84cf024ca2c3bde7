import test_tabs { open_tab }
import ./helpers { Visit }
import ./house/pipework { main_joints, place_of }

with test_tabs

test "a browser with no GPU is told what's missing" {
  expect open_tab("/").is_visible("This page needs WebGPU.")
}

test "the house stands under the moon" {
  set_time_limit(3m)
  var visit = Visit()
  visit.look()
  (moon, sky) = (vec2(152, 5), vec2(6, 6))
  expect visit.brightness(moon) > 190 and visit.brightness(sky) < 70
  (pane, wallpaper) = (vec2(134.5, 50.6), vec2(139, 47))
  expect visit.redness(pane) < visit.redness(wallpaper) - 15
  (snowy_ridge, party_wall) = (vec2(80, 7), vec2(118, 30))
  expect visit.brightness(snowy_ridge) > 140 and visit.brightness(party_wall) < 30
}

test "the main pipe shines where there's a knock, and is plain copper ahead of them" {
  set_time_limit(3m)
  var visit = Visit()
  visit.run_until(house => 60 < house.night.exchange.signal.clock < 70)
  visit.look()
  patches = visit.twin.skin.patches
  struck = main_joints.filter(joint => patches[joint].quiet_ticks == 1)
  still = main_joints.filter(
    joint => patches[joint].quiet_ticks > 20 and not pipework.brackets.has(joint)
  )
  expect struck.size > 3 and struck.all(joint => visit.brightness(place_of(joint)) > 200)
  expect still.size > 40 and still.count(joint => visit.redness(place_of(joint)) < 20) <= 1
}

test "a message's ribs appear where the wall was bare" {
  set_time_limit(3m)
  var visit = Visit()
  message = visit.twin.night.message + 1
  var foreseen = copy visit
  while foreseen.twin.night.message <= message { foreseen.twin.step(0.2) }
  ribs = foreseen.ribs_of(message)
  visit.look()
  expect visit.median_brightness(ribs) < 90
  visit.run_until(house => house.night.message > message)
  visit.look()
  expect visit.median_brightness(ribs) > 170
}
