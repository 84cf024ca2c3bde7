// Meltwater on its way down one narrow strip of the house. Beads run down the wall, and leave part
// of themselves on each ledge that they pass, where it freezes into an icicle.
import shading { vec2 }
import ./warmth { Warmth }

// Beads that start closer together than this run as one, unless there's a ledge between them.
const gathering_distance = 2.5

pub data Bead { y: F32, drops: Int, speed: F32 = 0 }

// An icicle hangs from the ledge at `y`, and can't be seen while it has no drops.
pub data Icicle { y: F32, capacity: Int, drops: Int = 0 }

// No water is made or lost. Each drop is in a bead or an icicle, or has gone down the drain.
pub type Runnel {
  pub readonly x: F32,
  pub readonly icicles: List<Icicle>,
  pub readonly beads: List<Bead> = [],
  pub readonly poured: Int = 0,
  pub readonly drained: Int = 0,
  drain_y: F32,
}
  claim @poured == running(@beads) + frozen(@icicles) + @drained
  claim every bead in @beads { bead.drops > 0 }
  claim every icicle in @icicles { icicle.drops >= 0 }
  claim @drained >= 0

spec fn running(beads: [Bead]) -> Int { beads.sum(bead => bead.drops) }
spec fn frozen(icicles: [Icicle]) -> Int { icicles.sum(icicle => icicle.drops) }

spec fn running_above(beads: [Bead], y: F32) -> Int {
  beads.sum(bead => if bead.y < y { bead.drops } else { 0 })
}

pub fn Runnel.new(x: F32, drain_y: F32) -> Runnel { Runnel { x, icicles: [], drain_y } }

pub fn Runnel.add_ledge(edit self, y: F32, capacity: Int) { @icicles.push(Icicle { y, capacity }) }

// One that can hold more also grows faster, which keeps a row of them ragged.
pub fn Icicle.length(self) -> F32 { F32(@drops).sqrt() * (0.6 + F32(@capacity) * 0.05) }

pub fn Runnel.pour(edit self, y: F32, drops: Int) {
  require drops > 0
  claim @poured == old @poured + drops

  // The new water is only above the ledges that `y` is above, so it can't freeze on a higher one.
  claim identical(@icicles, old @icicles)
  claim every icicle in @icicles {
    running_above(@beads, icicle.y)
      == running_above(old @beads, icicle.y) + (if y < icicle.y { drops } else { 0 })
  }

  nearby = @beads.find_where(bead => {
    (bead.y - y).abs() < gathering_distance
      and @icicles.all(icicle => (bead.y < icicle.y) == (y < icicle.y))
  })

  @poured += drops
  if nearby is some(k) { @beads[k].drops += drops } else { @beads.push(Bead { y, drops }) }
}

// No icicle has moved or shrunk, and one has only grown if a bead was above it.
spec fn only_freezes(was: [Icicle], icicles: [Icicle], beads: [Bead]) -> Bool {
  icicles.size == was.size and every k, icicle in icicles {
    identical(icicle.y, was[k].y)
      and icicle.drops >= was[k].drops
      and (icicle.drops == was[k].drops or any bead in beads { bead.y < icicle.y })
  }
}

pub fn Runnel.flow(edit self, seconds: F32, warmth: [Warmth]) {
  claim @poured == old @poured
  claim only_freezes(old @icicles, @icicles, old @beads)

  for k in reverse 0..@beads.size {
    invariant k <= @beads.size
      and every waiting in 0..k { identical(@beads[waiting], (old @beads)[waiting]) }

    @run_bead(k, seconds, warmth)
  }
}

fn Runnel.run_bead(edit self, k: Int, seconds: F32, warmth: [Warmth]) {
  var bead = @beads.swap_remove(k)
  start = bead.y
  bead.speed += (cruising_speed(bead, @x) - bead.speed) * min(seconds * 3, 1)
  bead.y += bead.speed * seconds

  // It stops at the first ledge, so that it can't miss one in a long frame.
  for icicle in @icicles {
    if start < icicle.y < bead.y { bead.y = icicle.y }
  }

  is_cold = not warmth.any(patch => patch.covers(vec2(@x, bead.y)))
  if is_cold and @icicles.find_where(icicle => start < icicle.y <= bead.y) is some(ledge) {
    share =
      ((bead.drops + 1) / 2).clamp(0, max(@icicles[ledge].capacity - @icicles[ledge].drops, 0))
    @icicles[ledge].drops += share
    bead.drops -= share
  }

  if bead.y >= @drain_y { @drained += bead.drops } else if bead.drops > 0 { @beads.push(bead) }
}

// A heavy bead runs faster, and any bead stalls and spurts as the wall's roughness changes.
fn cruising_speed(bead: Bead, x: F32) -> F32 {
  smoothness = shading.noise(vec2(x * 3.1, bead.y * 0.35))
  (2 + 16 * smoothness * smoothness) * (1 + F32(min(bead.drops, 12)) * 0.08)
}

// An icicle loses one drop if any of the patches comes near it, and otherwise keeps them all.
pub spec fn thaws(was: Runnel, strip: Runnel, warmth: [Warmth]) -> Bool {
  strip.icicles.size == was.icicles.size and every k, icicle in was.icicles {
    half = icicle.length() / 2
    is_warm = any patch in warmth { patch.covers(vec2(was.x, icicle.y + half), half) }
    strip.icicles[k].drops == icicle.drops - (if is_warm and icicle.drops > 0 { 1 } else { 0 })
  }
}

// Each icicle that's warm lets one drop fall from its tip.
pub fn Runnel.thaw(edit self, warmth: [Warmth]) {
  claim @poured == old @poured
  claim thaws(old self, self, warmth)

  for k in 0..@icicles.size {
    (root, length) = (@icicles[k].y, @icicles[k].length())
    if @icicles[k].drops > 0
        and warmth.any(patch => patch.covers(vec2(@x, root + length / 2), length / 2)) {
      @drip(k, root + length)
    }
  }
}

fn Runnel.drip(edit self, icicle: Int, tip: F32) {
  proved require @icicles[icicle].drops > 0

  @icicles[icicle].drops -= 1
  @beads.push(Bead { y: tip, drops: 1, speed: 10 })
}
