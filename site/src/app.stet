// The page: it moves the world on, and has it drawn on each frame.
import browser
import gpu
import graphics
import shading { Vec2, vec2 }
import ./controls
import ./lens
import ./painter { Painter }
import ./world { World }

// A hidden tab gets no frames, so the gap between two is limited to this many milliseconds.
const longest_frame = 250.0

var screen: HTMLCanvasElement? = none
var has_gpu: Bool? = none
var gpus_lost = 0

// A browser may take its GPU away, as after a long sleep, and then have none for a while.
task find_gpu {
  loop {
    @has_gpu = await gpu.start()
    if @has_gpu == true {
      await gpu.lost()
      @has_gpu = none
      @gpus_lost += 1
    }

    await sleep(2s)
  }
}

task play {
  run while @screen is some(canvas)

  var house = World(chosen_seed())
  loop {
    _ = await Window.next_frame()
    if @has_gpu == true { await show(edit house, canvas) }
  }
}

// An address that ends in "?night=7" always shows the same night.
fn chosen_seed() -> Int {
  address = Window.address()
  (_, number) = address.cut_text("?night=")
  number?.to_int() else Random.below(1_000_000)
}

// Runs the world for as long as this GPU lasts.
fn show(edit house: World, canvas: HTMLCanvasElement) {
  var artist = Painter(), last_frame: F64? = none
  lost_before = @gpus_lost
  loop {
    now = await Window.next_frame()
    if @gpus_lost != lost_before { return }
    seconds = F32(min(now - (last_frame else now), longest_frame) / 1000.0)
    last_frame = now

    graphics.resize_to_display(canvas)
    camera = lens.camera(vec2(F32(canvas.width), F32(canvas.height)))
    house.step(seconds, controls.touch(camera))
    artist.paint(canvas, camera, house)
  }
}

view Page() {
  <main>
    <canvas
      role="img"
      aria-label="A cutaway of a freezing apartment block, where two neighbors knock chess moves along the pipes."
      on.mount={@screen = element}
      on.pointerdown={controls.press(event)}
      on.pointermove={controls.move(event)}
      on.pointerup={controls.lift(event)}
      on.pointercancel={controls.leave()}
      on.pointerleave={controls.leave()}
    ></canvas>
    if @has_gpu == false { <p>"This page needs WebGPU."</p> }
  </main>
}
