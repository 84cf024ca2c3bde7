// All the house's beads and icicles, in runnels that stand side by side.
import shading { Vec2, random, vec2 }
import ../rules/runnel { Runnel }
import ../rules/warmth { Warmth }
import ./pipework { pipes, place_of }
import ./rooms { Room, cellar_floor, left_wall, right_wall, wall_radius }

pub type Meltwater { pub readonly runnels: List<Runnel> }

pub fn Meltwater.new() -> Meltwater {
  Meltwater {
    runnels: List.filled_by(
      right_wall - left_wall,
      k => runnel_at(F32(left_wall + k) + 0.3 + random(k) * 0.4),
    ),
  }
}

// Icicles can hang from any ceiling or level pipe.
fn runnel_at(x: F32) -> Runnel {
  var ledges =
    Room.all.filter(room => room.left < x < room.right).map(room => room.top + wall_radius)
  for (a, b) in pipes.links {
    if (place_of(a).x < x) != (place_of(b).x < x) { ledges.push(place_of(a).y + 0.3) }
  }

  var strip = Runnel(x, cellar_floor - wall_radius)
  for y in ledges {
    luck = random((x * 977 + y * 31).to_int_clamped())
    strip.add_ledge(y, 2 + (luck * luck * 20).to_int_clamped())
  }

  strip
}

pub spec fn Meltwater.poured(self) -> Int { @runnels.sum(strip => strip.poured) }

pub fn Meltwater.pour(edit self, at: Vec2, drops: Int) {
  claim @poured() == old @poured() + drops

  @runnels[(at.x - left_wall).to_int_clamped(0, @runnels.size - 1)].pour(at.y, drops)
}

pub fn Meltwater.flow(edit self, seconds: F32, warmth: [Warmth]) {
  claim @poured() == old @poured()

  for edit strip in @runnels { strip.flow(seconds, warmth) }
}

pub fn Meltwater.thaw(edit self, warmth: [Warmth]) {
  claim @poured() == old @poured() and @runnels.size == old @runnels.size
  claim every k, strip in @runnels { runnel.thaws((old @runnels)[k], strip, warmth) }

  for edit strip in @runnels { strip.thaw(warmth) }
}
