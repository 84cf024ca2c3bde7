// Steps for the tests that look at the page. The GPU is drawn in software, so it's only turned on
// for the frames that are looked at.
import shading { Vec2 }
import test_tabs { BrowserTab, TestColor, css, open_blank_tab, wait }

pub const seed = 1

// The window is just the size of the picture, whose top left corner is at (2, -3).
const pixels_per_unit = 8

fn on_screen(point: Vec2) -> (F64, F64) {
  (F64(point.x - 2) * pixels_per_unit, F64(point.y + 3) * pixels_per_unit)
}

pub fn open_house() -> BrowserTab {
  tab = open_blank_tab()
  tab.add_gpu()
  tab.resize(156 * pixels_per_unit, 112 * pixels_per_unit)
  tab.set_frame_rate(5)
  tab.set_gpu_drawing(false)
  tab.visit("/?night={seed}")
  wait(1s)
  tab
}

// Draws a frame, whose colors can be read until the next wait.
pub fn look(tab: BrowserTab) {
  tab.set_gpu_drawing(true)
  wait(200ms)
  tab.set_gpu_drawing(false)
}

pub fn color(tab: BrowserTab, point: Vec2) -> TestColor {
  (x, y) = on_screen(point)
  tab.color_at(css("canvas"), x, y)
}

pub fn brightness(tab: BrowserTab, point: Vec2) -> Int {
  seen = color(tab, point)
  (seen.r + seen.g + seen.b) / 3
}

// How much redder than blue a point is.
pub fn redness(tab: BrowserTab, point: Vec2) -> Int {
  seen = color(tab, point)
  seen.r - seen.b
}
