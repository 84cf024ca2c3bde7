// Steps for the tests that look at the page. The GPU is drawn in software, so it's only turned on
// for the frames that are looked at.
import shading { Vec2, vec2 }
import test_tabs { BoundingBox, BrowserTab, TestColor, css, open_blank_tab, wait }
import extra/zoomable/zoom { Zoom }
import ./chess/board { Board, Side, squares }
import ./house/hand { Touch }
import ./landmarks { a1_squares, on_stopcock }
import ./world { World }

// The picture fills this exactly, at eight pixels to a unit.
pub const usual_window: Vec2 = vec2(1248, 896)

// Where a point of the house appears. The picture is 156 by 112 units, and its top left corner is
// at (2, -3). This doesn't ask lens.stet, so that the tests check that too.
pub fn pixel_of(point: Vec2, canvas: Vec2 = usual_window, framing: Zoom = Zoom()) -> (F64, F64) {
  (width, height) = (F64(canvas.x), F64(canvas.y))
  per_unit = min(width / 156, height / 112) * framing.scale
  (
    width / 2 + (F64(point.x) - 2 - 156 * framing.x) * per_unit,
    height / 2 + (F64(point.y) + 3 - 112 * framing.y) * per_unit,
  )
}

// `twin` is a second world that's kept in step with the page's, and tells a test where to look.
pub data Visit {
  tab: BrowserTab,
  twin: World,
  touch: Touch? = none,
  is_reading: Bool = false,
  is_wide: Bool = false,
}

pub fn Visit.new(seed: Int = 1, has_touch_screen: Bool = false) -> Visit {
  tab = open_blank_tab()
  tab.add_gpu()
  if has_touch_screen { tab.add_touch_screen() }
  tab.resize(usual_window.x.to_int_clamped(), usual_window.y.to_int_clamped())
  tab.set_frame_rate(5)
  tab.set_gpu_drawing(false)
  tab.visit("/?night={seed}")
  Visit { tab, twin: World(seed) }
}

pub fn Visit.run(edit self, frames: Int) {
  wait(200ms * frames)
  if @is_reading { return }
  for _ in 0..frames { @twin.step(0.2, @touch) }
}

// Presses Read by keyboard, and waits for the panel if that opens it.
pub fn Visit.switch_reading(edit self) {
  @tab.press_in("Read", "enter")
  @is_reading = not @is_reading
  if @is_reading { @run(1) }
}

pub fn Visit.run_until(edit self, is_done: fn(World) -> Bool) {
  var frames = 0
  while not is_done(@twin) {
    @twin.step(0.2, @touch)
    frames += 1
  }

  wait(200ms * frames)
}

// It stops a second or two after the last move, well before the boiler catches.
pub fn Visit.hurry_to_the_end(edit self) {
  @tab.click("Hurry")
  var frames = 0
  while @twin.night.exchange.ending is none or @twin.seconds_since_move() < 2 {
    for _ in 0..5 { @twin.step(0.2) }
    frames += 1
  }

  wait(200ms * frames)
}

// Draws the next frame, whose colors can be read until the one after.
pub fn Visit.look(edit self) {
  @tab.set_gpu_drawing(true)
  @run(1)
  @tab.set_gpu_drawing(false)
}

// Makes room for the panel beside the whole picture, since a smaller king is too few pixels to
// test.
pub fn Visit.widen(edit self) {
  @tab.resize(1733, 896)
  @is_wide = true
}

// While Read is on, the picture is fitted into the 864 pixels that are left of the panel.
pub fn Visit.canvas_size(self) -> Vec2 {
  if @is_reading and not @is_wide { vec2(864, 896) } else { usual_window }
}

pub fn Visit.point(edit self, at: Vec2, is_pressed: Bool = false) {
  (x, y) = pixel_of(at, @canvas_size())
  was_pressed = @touch?.is_pressed == true
  @tab.point_at(css("canvas"), x, y)
  if is_pressed and not was_pressed { @tab.pointer_down() }
  if was_pressed and not is_pressed { @tab.pointer_up() }
  @touch = Touch { at, is_pressed }
}

pub fn Visit.click_at(edit self, at: Vec2) {
  @point(at, is_pressed: true)
  @point(at)
}

// Clicks the stopcock, and takes the mouse away.
pub fn Visit.turn_stopcock(edit self) {
  @click_at(on_stopcock)
  @twin.turn_stopcock()
  @tab.hover("Sound")
  @touch = none
}

// Where the last rib of one message's fern is, at one spot.
pub fn Visit.tip_of(self, spot: Int, message: Int) -> Vec2 {
  fern = @twin.night.spots[spot].fern_of(message) else panic("there's no such fern")
  @twin.thicket.bushes[spot].place_of(fern, fern.ribs.size - 1)
}

pub fn Visit.caption(self) -> Text { @tab.texts(css(".caption")).join("") }

// The caption says whether the main pipe is held, so this needn't draw its frame.
pub fn Visit.is_pipe_held(edit self) -> Bool {
  @run(1)
  @caption().ends_with("Your hand muffles the pipe.")
}

pub fn Visit.color(self, point: Vec2) -> TestColor {
  (x, y) = pixel_of(point, @canvas_size())
  @tab.color_at(css("canvas"), x, y)
}

pub fn Visit.brightness(self, point: Vec2) -> Int {
  seen = @color(point)
  (seen.r + seen.g + seen.b) / 3
}

// How much redder than blue a point is.
pub fn Visit.redness(self, point: Vec2) -> Int {
  seen = @color(point)
  seen.r - seen.b
}

pub fn Visit.is_bright_violet(self, point: Vec2) -> Bool {
  seen = @color(point)
  @brightness(point) > 200 and min(seen.r, seen.b) > seen.g + 10
}

// Where the ribs that one message grew are, in every room.
pub fn Visit.ribs_of(self, message: Int) -> List<Vec2> {
  var places = List<Vec2>()
  for k, spot in @twin.night.spots {
    fern = spot.ferns.first_where(grown => grown.message == message) else continue
    for rib in 0..fern.ribs.size { places.push(@twin.thicket.bushes[k].place_of(fern, rib)) }
  }

  places
}

pub fn Visit.median_brightness(self, points: [Vec2]) -> Int {
  points.map(point => @brightness(point)).sorted()[points.size / 2]
}

// Reads the color of the piece on each square of a board, from a point low on its body.
fn Visit.sides_shown(self, a1: Vec2) -> List<Side?> {
  squares.map(square => {
    level = @brightness(a1 + vec2(F32(square.file), 0.24 - F32(square.rank)) * 1.9)
    if level > 205 { some(Side.white) } else if level < 70 { some(Side.black) } else { none }
  })
}

pub fn Visit.expect_boards_to_show(self, position: Board) {
  for a1 in a1_squares {
    expect @sides_shown(a1) == squares.map(square => position.at(square)?.side)
  }
}

pub fn is_within(box: BoundingBox, outer: BoundingBox) -> Bool {
  outer.x - 0.5 <= box.x <= outer.x + outer.width - box.width + 0.5
    and outer.y - 0.5 <= box.y <= outer.y + outer.height - box.height + 0.5
}
