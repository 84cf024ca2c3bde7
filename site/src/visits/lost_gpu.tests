// A browser that has no GPU, or takes it away for a while.
import test_tabs { becomes_true, css, open_tab, wait }
import ../helpers { Visit }
import ../landmarks { on_stopcock }

with test_tabs

test "a browser with no GPU is told what's missing" {
  tab = open_tab("/")
  expect tab.is_visible("This page needs WebGPU.")
  tab.click("Read")
  wait(10s)
  expect tab.is_visible("This page needs WebGPU.")
}

test "the night can be hurried with the sound on, and outlasts a lost GPU" {
  set_time_limit(12m)
  var visit = Visit()
  visit.tab.click("Sound")
  visit.tab.click("Hurry")
  wait(3s)
  sheet: List<Text> = ["1. d2–d4 d7–d6 2. Bc1–e3 e7–e5 3. d4×e5"]
  expect visit.tab.texts(css(".score")) == sheet
  expect visit.tab.attribute("Sound", "aria-pressed") == "true"

  visit.tab.click("Hurry")
  visit.tab.lose_gpu(missing_for: 1s)
  wait(3s)
  visit.look()
  expect visit.tab.texts(css(".score")) == sheet
  expect visit.median_brightness(visit.ribs_of(3)) > 160
}

const lost_words = "The picture is lost for now. The night will wait."

test "while the GPU is away for ten seconds, the caption says that the night will wait" {
  set_time_limit(12m)
  var visit = Visit(3)
  visit.run(1)
  sheet = visit.tab.texts(css(".score"))
  visit.tab.lose_gpu(missing_for: 10s)
  for time in [1s, 4s] {
    wait(time)
    expect visit.caption() == lost_words
  }

  expect becomes_true(8s, () => visit.caption() != lost_words)
  expect visit.caption() == "Vera knocks a move." and visit.tab.texts(css(".score")) == sheet
  expect sheet == ["1. c2–c4 e7–e6 2. Ng1–f3 Ng8–f6"]
}

// A hidden tab has no frames, so its picture stays lost even once there's a GPU.
test "the caption says that the picture is lost from each loss until the next frame, and only then" {
  set_time_limit(12m)
  var visit = Visit(3)
  tab = visit.tab
  (was_reading, is_reading) = (each(false, true), each(false, true))
  visit.run(1)
  for (missing_for, is_hidden) in [(0s, true), (3s, false), (5s, true)] {
    if visit.is_reading != was_reading { visit.switch_reading() }
    tab.lose_gpu(missing_for)
    if visit.is_reading != is_reading { visit.switch_reading() }
    if is_hidden { tab.hide() }
    for _ in 0..missing_for.ms() / 500 + if is_hidden { 6 } else { 0 } {
      wait(500ms)
      expect visit.caption() == lost_words
    }

    if is_hidden { tab.show() }
    expect becomes_true(3s, () => visit.caption() != lost_words)
    expect visit.caption()
      == if is_reading { "2… Ng8–f6, knocked by Osip." } else { "Vera knocks a move." }
  }
}

test "a click while the picture is lost turns nothing, and one after it's back does" {
  set_time_limit(12m)
  var visit = Visit(3)
  visit.tab.lose_gpu(missing_for: 10s)
  wait(2s)
  visit.click_at(on_stopcock)
  expect becomes_true(12s, () => visit.caption() != lost_words)
  expect visit.caption() == "Vera knocks a move. The vacant flat's stopcock is shut."
  visit.click_at(on_stopcock)
  visit.run(1)
  expect visit.caption() == "Vera knocks a move. The vacant flat's stopcock is open."
}

test "if Read is switched on while the picture is lost, its panel waits for the picture" {
  set_time_limit(12m)
  var visit = Visit(3)
  tab = visit.tab
  visit.run(1)
  tab.lose_gpu(missing_for: 3s)
  visit.switch_reading()
  expect tab.attribute("Read", "aria-pressed") == "true" and tab.count(css(".reader")) == 0
  expect tab.texts(css(".score")) == ["1. c2–c4 e7–e6 2. Ng1–f3 Ng8–f6"]
  expect becomes_true(6s, () => visit.caption() != lost_words)
  expect tab.count(css(".reader")) == 1 and tab.count(css("p.score")) == 0
}
