// The shape of one fern. Its tip creeps along an arc at a steady pace, and a rib sprouts wherever
// the tip is when a knock comes. That's how long and short pauses become wide and narrow gaps.
import shading { Vec2, direction, sin, smoothstep }
import ../rules/frost { Fern }

// The bare stalk below the first rib is as long as a pause of this many ticks.
const stalk_ticks = 10

// Over its whole `length`, the arc turns from `angle` by `bend`. It takes a message that lasts for
// `duration` ticks to grow that far.
pub data Stem { root: Vec2, angle: F32, bend: F32, length: F32, duration: Int }

// How far along the stem one of its fern's ribs is, from 0 to 1.
pub fn Stem.progress_of(self, fern: Fern, rib: Int) -> F32 {
  F32(fern.ribs[rib].grown_at - fern.ribs[0].grown_at + stalk_ticks) / F32(@duration + stalk_ticks)
}

pub fn Stem.point_at(self, progress: F32) -> Vec2 {
  half_turn = @bend * progress / 2
  @root + direction(@angle + half_turn) * (2 * sin(half_turn) / @bend * @length)
}

pub fn Stem.angle_at(self, progress: F32) -> F32 { @angle + @bend * progress }

// Ribs are longest near the base, and dwindle toward the tip.
pub fn Stem.rib_length_at(self, progress: F32) -> F32 {
  @length * (0.32 - 0.27 * progress) * (0.35 + 0.65 * smoothstep(0, 0.3, progress))
}
