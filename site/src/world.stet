// Everything that changes in the house. It's all on the CPU, and painter.stet draws it.
import ./house/pipework
import ./house/skin { Skin }
import ./house/thicket { Thicket }
import ./rules/code { ticks_per_second }
import ./rules/exchange { Exchange }
import ./rules/night { Night }

// A visitor comes in this many ticks into the game, so that there's frost to see from the start.
const head_start = 1250

// `phase` is how much of the next tick has passed, from 0 to 1.
pub type World {
  pub readonly night: Night,
  pub readonly thicket: Thicket,
  pub readonly skin: Skin,
  pub readonly phase: F32 = 0,
  ticks_since_move: Int = 0,
  seconds: F64 = 0.0,
}

pub fn World.new(seed: Int) -> World {
  var house = World {
    night: Night(Exchange(pipework.routes, :upstairs, seed), pipework.brackets),
    thicket: Thicket(seed),
    skin: Skin(),
  }

  for _ in 0..head_start { house.tick() }
  house
}

pub fn World.time(self) -> F32 { F32(@seconds) }

pub fn World.seconds_since_move(self) -> F32 {
  (F32(@ticks_since_move) + @phase) / ticks_per_second
}

pub fn World.step(edit self, seconds: F32) {
  @seconds += seconds
  @phase += seconds * ticks_per_second
  while @phase >= 1 {
    @phase -= 1
    @tick()
  }
}

fn World.tick(edit self) {
  turns_before = @night.exchange.turns().size
  @night.tick(none)
  @ticks_since_move = if @night.exchange.turns().size > turns_before {
    0
  } else {
    @ticks_since_move + 1
  }

  @thicket.grow(@night)
  @skin.tick(@night.exchange.signal)
}
