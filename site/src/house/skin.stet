// What shows on the outside of the pipes: the shiver of a passing knock, and a fur of rime. Rime
// needs nothing but the cold, so unlike a fern it grows on any pipe.
import ../rules/signal { Signal }
import ../rules/warmth { Warmth }
import ./pipework { pipes, place_of }

const rime_per_tick = 0.001

// Warm rime is all but gone in a tenth of a second.
const melting_rate = 30

// The surface of one joint. `rime` goes from 0 to 1.
pub data Patch { quiet_ticks: F32 = 999, rime: F32 = 0.7 }

pub data Skin { patches: List<Patch> }

pub fn Skin.new() -> Skin { Skin { patches: List.filled(pipes.joints.size, Patch {}) } }

pub fn Skin.tick(edit self, knocks: Signal) {
  for joint, edit patch in @patches {
    patch.quiet_ticks = if knocks.is_ringing(joint) { 0 } else { patch.quiet_ticks + 1 }
    patch.rime = min(patch.rime + rime_per_tick, 1)
  }
}

pub fn Skin.melt(edit self, heat: Warmth, seconds: F32) {
  for joint, edit patch in @patches {
    if heat.covers(place_of(joint)) { patch.rime *= (-seconds * melting_rate).exp() }
  }
}

// How hard the joint is shaking, from 0 to 1, when `phase` of the next tick has passed. It swells
// over one tick, so that a shiver glides from joint to joint.
pub fn Patch.shiver(self, phase: F32) -> F32 {
  age = @quiet_ticks + phase
  min(age, ((1 - age) * 1.1).exp())
}
