// Draws the world from back to front. Everything that lives on the GPU is here, so that the game
// can outlast the loss of one.
import browser
import gpu
import graphics { Frame, RenderPass }
import shading { Camera2d, Vec2, transparent }
import ./draw/chessmen
import ./draw/ferns { Ferns }
import ./draw/film
import ./draw/lighting { Lamp }
import ./draw/outdoors
import ./draw/pipes
import ./draw/sketch { Shape, Sketch }
import ./draw/stage { Stage }
import ./draw/walls { Wall }
import ./draw/water
import ./house/hand { Hand }
import ./house/rooms
import ./reading { Reading }
import ./rules/exchange { Neighbor }
import ./scenery/boards
import ./scenery/cast
import ./scenery/fittings
import ./scenery/marks
import ./scenery/pointer
import ./scenery/shell
import ./world { World }

// What's added to the picture while Read is on.
pub data Study { shown: Reading, glass: Vec2? }

pub type Painter {
  walls: gpu.Buffer<Wall>,
  fixtures: gpu.Buffer<Shape>,
  couplings: gpu.Buffer<Shape>,
  ferns: Ferns,
}

pub fn Painter.new() -> Painter {
  var couplings = Sketch()
  fittings.add_couplings(edit couplings)
  Painter {
    walls: gpu.Buffer.of(walls.all()),
    fixtures: gpu.Buffer.of(sketch_fixtures().shapes),
    couplings: gpu.Buffer.of(couplings.shapes),
    ferns: Ferns(),
  }
}

// The things that never move.
fn sketch_fixtures() -> Sketch {
  var pen = Sketch()
  shell.add_stairs(edit pen)
  fittings.add_radiators(edit pen)
  shell.add_walls(edit pen)
  shell.add_roof(edit pen)
  pen
}

pub fn Painter.paint(
  edit self,
  canvas: HTMLCanvasElement,
  camera: Camera2d,
  house: World,
  study: Study? = none,
) {
  @ferns.refresh(house.thicket, house.night)
  people = cast.sketch_everyone(house)
  warm_hand = if study is none { house.hand } else { none }
  frost_brightness: F32 = if study?.shown.message is none { 1 } else { 0.6 }
  var frame = Frame(canvas)
  scene = Stage {
    pixel: camera.size.y / F32(frame.height),
    time: house.time(),
    lighting: lighting.render(edit frame, lamps(house, people, warm_hand), house.time()),
  }

  exposure = frame.render_to_texture(frame.width, frame.height, transparent, (edit pass) => {
    pass.camera = camera
    pass.fill(pixel => outdoors.color_at(pixel.position_2d(), scene))
    walls.draw(edit pass, @walls, scene)
    @ferns.draw(edit pass, F32(house.night.now) + house.phase, frost_brightness, scene)
    sketch.draw(edit pass, @fixtures, scene)
    pipes.draw(edit pass, house.skin, house.night.exchange, house.phase, scene)
    sketch.draw(edit pass, @couplings, scene)
    sketch.draw(edit pass, gpu.Buffer.of(sketch_stopcock(house).shapes), scene)
    sketch.draw(edit pass, gpu.Buffer.of(people.shapes), scene)
    water.draw(edit pass, house.water, scene)
    if study is some(open) {
      paint_reading(edit pass, open.shown, scene)
    } else {
      for owner in Neighbor.all { paint_board(edit pass, house, owner, scene) }
    }

    sketch.draw(edit pass, gpu.Buffer.of(sketch_pointer(warm_hand, study?.glass).shapes), scene)
  })

  film.develop(frame, exposure)
}

fn lamps(house: World, people: Sketch, warm_hand: Hand?) -> List<Lamp> {
  var lit = people.lamps
  if warm_hand is some(shown) { lit.push(pointer.lamp_of(shown)) }
  if house.boiler_warmth() is some(heat) {
    lit.push(Lamp {
      at: heat.from,
      color: lighting.firelight * house.blaze(),
      reach: heat.radius + 8,
      area: rooms.indoors,
    })
  }

  lit
}

fn sketch_stopcock(house: World) -> Sketch {
  var pen = Sketch()
  fittings.add_stopcock(edit pen, house.is_stopcock_open)
  pen
}

fn sketch_pointer(warm_hand: Hand?, glass: Vec2?) -> Sketch {
  var pen = Sketch()
  if warm_hand is some(shown) { pointer.add_hand(edit pen, shown) }
  if glass is some(at) { pointer.add_glass(edit pen, at) }
  pen
}

fn paint_board(edit pass: RenderPass, house: World, owner: Neighbor, scene: Stage) {
  var pen = Sketch()
  boards.add_board(edit pen, house.night.exchange, owner)
  sketch.draw(edit pass, gpu.Buffer.of(pen.shapes), scene)
  chessmen.draw(
    edit pass,
    boards.men_on(house.night.exchange, owner, house.seconds_since_move()),
    scene,
  )
}

fn paint_reading(edit pass: RenderPass, shown: Reading, scene: Stage) {
  past = shown.game()
  var pen = Sketch()
  if shown.message is not none { marks.add_dusk(edit pen) }
  for owner in Neighbor.all { boards.add_past_board(edit pen, past, owner) }
  marks.add_pick(edit pen, shown)
  sketch.draw(edit pass, gpu.Buffer.of(pen.shapes), scene)
  chessmen.draw(edit pass, Neighbor.all.flat_map(owner => boards.men_of(past, owner)), scene)

  message = shown.message else return
  house = shown.house
  now = F32(house.night.now) + house.phase
  ferns.draw_glowing(edit pass, house.thicket, house.night, message, shown.spot, now, scene)
}
