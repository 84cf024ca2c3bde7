// The shape of one fern. Its tip creeps along an arc at a steady pace, and a rib sprouts wherever
// the tip is when a knock comes. That's how long and short pauses become wide and narrow gaps.
import shading { Vec2, direction, saturate, sin, smoothstep, vec2 }
import ../rules/frost { Fern }

// The bare stalk below the first rib is as long as a pause of this many ticks.
const stalk_ticks = 10

// A rib takes this many ticks to grow to its full length.
pub const sprouting_time = 9

// A rib's two shafts are mirror images. Each leaves the stem at this angle, and curls forward by
// this much of its length.
pub const shaft_heading: Vec2 = vec2(0.5, 0.866)
pub const shaft_curl = 0.26

// With this many, no part of the longest shaft is a third of a unit from one.
const points_per_shaft = 8

// Over its whole `length`, the arc turns from `angle` by `bend`. It takes a message that lasts for
// `duration` ticks to grow that far. Its ribs shorten toward the tip by `dwindling` of its length.
pub data Stem {
  root: Vec2,
  angle: F32,
  bend: F32,
  length: F32,
  duration: Int,
  dwindling: F32 = 0.27,
}

// How far along the stem one of its fern's ribs is, from 0 to 1.
pub fn Stem.progress_of(self, fern: Fern, rib: Int) -> F32 {
  F32(fern.ribs[rib].grown_at - fern.ribs[0].grown_at + stalk_ticks) / F32(@duration + stalk_ticks)
}

// The tip's progress at each tick, which includes every place where a rib might sprout.
pub fn Stem.stages(self) -> List<F32> {
  ticks = @duration + stalk_ticks
  List.filled_by(ticks + 1, tick => F32(tick) / F32(ticks))
}

pub fn Stem.point_at(self, progress: F32) -> Vec2 {
  half_turn = @bend * progress / 2
  @root + direction(@angle + half_turn) * (2 * sin(half_turn) / @bend * @length)
}

pub fn Stem.angle_at(self, progress: F32) -> F32 { @angle + @bend * progress }

// Ribs are longest near the base, and dwindle toward the tip.
pub fn Stem.rib_length_at(self, progress: F32) -> F32 {
  @length * (0.32 - @dwindling * progress) * (0.35 + 0.65 * smoothstep(0, 0.3, progress))
}

// How much of its length a rib has after this many ticks, from 0 to 1.
pub fn growth_at(age: F32) -> F32 {
  grown = saturate(age / sprouting_time)
  grown * (2 - grown)
}

// Points along a rib, from the tip of one shaft, through the stem, to the tip of the other.
pub fn Stem.rib_points(self, progress: F32, growth: F32 = 1) -> List<Vec2> {
  (at, heading) = (@point_at(progress), direction(@angle_at(progress)))
  length = @rib_length_at(progress) * growth
  List.filled_by(2 * points_per_shaft + 1, k => {
    out = F32(k - points_per_shaft) / points_per_shaft
    on_shaft = vec2(out.abs(), -out * out * shaft_curl).rotate(shaft_heading) * length
    at + (on_shaft * vec2(1, out.sign())).rotate(heading)
  })
}

// No part of a rib is farther than this from where it meets the stem.
pub fn Stem.rib_reach_at(self, progress: F32) -> F32 {
  @rib_length_at(progress) * vec2(1, shaft_curl).length()
}

// No part of the fern is farther than this from its root.
pub fn Stem.reach(self) -> F32 { @length + @rib_reach_at(1) }
