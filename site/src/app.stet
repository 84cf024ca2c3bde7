// The page: it moves the world on, and has it drawn on each frame.
import browser
import gpu
import graphics
import icons { Icon }
import router
import shading { Camera2d, Vec2, vec2 }
import extra/gestures { Motion }
import extra/zoomable/buttons { Buttons }
import ./controls { Controls }
import ./gpu_state { GpuState }
import ./house/meltwater { Meltwater }
import ./lens
import ./painter { Painter, Study }
import ./reader { Reader }
import ./reading { Reading }
import ./rules/night { Night }
import ./sound
import ./story
import ./world { World }

// A hidden tab gets no frames, so the gap between two is limited to this many milliseconds.
const longest_frame = 250.0

// A hurried night takes this many steps for each frame.
const hurried_steps = 5

var input = Controls()
var is_hurried = false
var is_ctrl_held = false
var screen: HTMLCanvasElement? = none
var gpu_state = GpuState.sought

// These are about the night, as of the last frame.
var news = ""
var score = ""

live opened = @input.reading()

// A browser may take its GPU away, as after a long sleep, and then have none for a while.
task find_gpu {
  var found = 0
  loop {
    if await gpu.start() {
      found += 1
      @gpu_state = if found == 1 { :working(found) } else { :replaced(found) }
      await gpu.lost()
      @gpu_state = :lost
    } else if found == 0 {
      @gpu_state = :missing
    }

    await sleep(2s)
  }
}

task play {
  run while @screen is some(canvas)

  var house = World(chosen_seed())
  loop {
    _ = await Window.next_frame()
    if @gpu_state.number() is some(number) { await show(edit house, canvas, number) }
  }
}

// An address with "night=7" in its query always shows the same night.
fn chosen_seed() -> Int { router.query("night")?.to_int() else Random.below(1_000_000) }

// Runs the world for as long as this GPU lasts.
fn show(edit house: World, canvas: HTMLCanvasElement, gpu_number: Int) {
  var artist = Painter(), last_frame: F64? = none

  // The pointer may have gone anywhere since the last GPU's frames.
  @input.forget_unseen()
  loop {
    now = await Window.next_frame()

    // Read changes the canvas's size, which has to be known before the hand is placed.
    await next_draw()
    if @gpu_state.number() != gpu_number { return }
    seconds = F32(min(now - (last_frame else now), longest_frame) / 1000.0)
    last_frame = now

    graphics.resize_to_display(canvas)
    camera = lens.camera(@input.framing, vec2(F32(canvas.width), F32(canvas.height)))
    advance(edit house, seconds, camera, now)
    open_reader_if_due(house)
    artist.paint(canvas, camera, house, study(camera))
    if @gpu_state is :replaced(_) { @gpu_state = :working(gpu_number) }
    (@news, @score) = (story.caption(house), story.score(house.night.exchange))
  }
}

// Nothing goes around the functions in world.stet that have the claims on ticks, melting and new
// games.
claim never uses Night.tick except [World.tick]
claim never uses Night.melt except [World.melt]
claim never uses Meltwater.pour except [World.melt]
claim never uses Night.new except [World.new, World.start_next_game]
claim never uses Meltwater.new except [World.new]

// This is all that moves the world on.
claim never uses World.step except [advance]
claim never uses World.turn_stopcock except [advance]

fn advance(edit house: World, seconds: F32, camera: Camera2d, now: F64) {
  // Reading changes nothing.
  claim if old @input.is_reading() { identical(house, old house) }

  // The stopcock turns just when the visitor has turned it, and once, even in a hurried night.
  claim (house.is_stopcock_open != old house.is_stopcock_open)
    == (old @input.stopcock.has_turned and not old @input.is_reading())

  if @input.is_reading() { return }
  if @input.take_turn() { house.turn_stopcock() }
  (touch, rubbed) = @input.next_frame(camera, canvas_size(), now)
  strikes_before = house.strikes
  steps = if @is_hurried { hurried_steps } else { 1 }
  for _ in 0..steps { house.step(seconds, touch, rubbed) }
  if house.strikes > strikes_before { sound.knock(house.night.exchange) }
}

// The panel opens with Read's first frame, so if there's no picture, it waits for one.
fn open_reader_if_due(house: World) {
  if @input.is_reading() and @opened is none { @input.begin_reading(Reading(house)) }
}

fn study(camera: Camera2d) -> Study? {
  Study { shown: try @opened, glass: @input.cursor.point(camera, canvas_size()) }
}

fn lift(event: PointerEvent) {
  if @input.lift(event) is some(point) and edit @input.reading() is some(shown) {
    shown.pick_at(point)
  }
}

fn turn_wheel(event: PointerEvent) {
  event.prevent_default()
  @input.shift_view(gestures.wheel(event, always_zooms: true), canvas_size())
}

// A trackpad's pinch comes as the wheel with Ctrl, and would magnify the page. If that key is
// really held, it's the browser's own zoom.
fn refuse_pinch(event: PointerEvent) {
  if event.ctrl and not @is_ctrl_held { event.prevent_default() }
}

// The buttons have no use for the view's keys, so those count as the page's wherever the focus is.
fn press_key(event: KeyEvent) {
  (as_own, size) = (KeyEvent { ..event, target_is_self: true }, canvas_size())
  if gestures.key(as_own, size.x, size.y) is some(motion) { @input.shift_view(motion, size) }
}

fn zoom_by(scale: F64) {
  size = canvas_size()
  @input.shift_view(Motion { x: size.x / 2, y: size.y / 2, scale }, size)
}

fn canvas_size() -> Vec2 {
  canvas = @screen else panic("the canvas isn't on the page")
  vec2(F32(canvas.client_width), F32(canvas.client_height))
}

view Switches() {
  <div class="switches row">
    <button class="ghost small" aria-pressed={sound.is_on} on.click={sound.toggle()}>
      <Icon name={if sound.is_on { icons.volume_2 } else { icons.volume_x }}/>"Sound"
    </button>
    <button class="ghost small" aria-pressed={@is_hurried} on.click={@is_hurried = not @is_hurried}>
      <Icon name={icons.fast_forward}/>"Hurry"
    </button>
    <button
      class="ghost small"
      aria-pressed={@input.is_reading()}
      on.click={@input.switch_reading(event.time_stamp)}
    >
      <Icon name={icons.search}/>"Read"
    </button>
    <Buttons
      can_zoom_in={@input.framing.scale < lens.most_zoom}
      can_zoom_out={@input.framing.scale > 1.0}
      on.zoom={zoom_by(value)}
    />
  </div>
}

view Page() {
  live caption = story.choose_caption(@gpu_state, @opened, @news)

  <main
    class="dark"
    class.reading={@input.is_reading()}
    on.keydown={
      @is_ctrl_held = event.ctrl
      press_key(event)
    }
    on.keyup={@is_ctrl_held = event.ctrl}
    on.pointermove={@is_ctrl_held = event.ctrl}
    on.wheel={refuse_pinch(event)}
  >
    <canvas
      role="img"
      aria-label="A cutaway of a freezing apartment block, where two neighbors knock chess moves along the pipes."
      on.mount={@screen = element}
      on.pointerdown={@input.press(event)}
      on.pointerenter={@input.move(event)}
      on.pointermove={@input.move(event)}
      on.pointerup={lift(event)}
      on.pointercancel={@input.leave(event)}
      on.pointerleave={@input.leave(event)}
      on.mouseup={@input.release_button(event)}
      on.contextmenu={@input.open_menu(event)}
      on.wheel={turn_wheel(event)}
    ></canvas>
    <footer>
      <hgroup>
        <h1>"Frost Between Two Players"</h1>
        <p>
          "Rub the frost to melt it. Hold the copper pipe to muffle a move. Read spells the ferns."
        </p>
      </hgroup>
      <div class="story">
        <p class="caption" role="status">{@caption}</p>
        if @opened is none { <p class="score">{@score}</p> }
      </div>
      <Switches/>
      if @opened is some(shown) {
        <Reader
          shown={shown}
          on.step_back={if edit @input.reading() is some(now) { now.step_back() }}
          on.step_on={if edit @input.reading() is some(now) { now.step_on() }}
          on.choose_move={if edit @input.reading() is some(now) { now.choose_move(value) }}
        />
      }
    </footer>
  </main>
}
