import test_tabs { open_tab }
import ./helpers { brightness, look, open_house, redness }

with test_tabs

test "a browser with no GPU is told what's missing" {
  expect open_tab("/").is_visible("This page needs WebGPU.")
}

test "the house stands under the moon" {
  set_time_limit(3m)
  tab = open_house()
  look(tab)
  (moon, sky) = (vec2(152, 5), vec2(6, 6))
  expect brightness(tab, moon) > 190 and brightness(tab, sky) < 70
  (pane, wallpaper) = (vec2(134.5, 50.6), vec2(139, 47))
  expect redness(tab, pane) < redness(tab, wallpaper) - 15
  (snowy_ridge, party_wall) = (vec2(80, 7), vec2(118, 30))
  expect brightness(tab, snowy_ridge) > 140 and brightness(tab, party_wall) < 30
}
