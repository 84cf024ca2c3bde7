// When a game ends, the caretaker gets the boiler going for just long enough to clear the walls for
// the next one. Times are in seconds since the last move.
import shading { smoothstep }
import ../rules/warmth { Warmth }
import ./rooms { firebox }

const catches_at = 8
pub const dies_at = 32

// The warmth has to reach the farthest corner of the house before the boiler dies.
const spreading_speed = 5.6

// How fiercely it's burning, from 0 to 1.
pub fn blaze(seconds: F32) -> F32 {
  smoothstep(catches_at, catches_at + 1, seconds) * smoothstep(dies_at, dies_at - 4, seconds)
}

pub fn spread(seconds: F32) -> Warmth? {
  if seconds <= catches_at { return none }
  Warmth { from: firebox, to: firebox, radius: (seconds - catches_at) * spreading_speed }
}
