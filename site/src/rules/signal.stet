// One message on its way through the pipes. Each knock moves on by one joint at each tick.
import ./code { Beats }
import ./plumbing { Route }

// `ringing` says which of the beats is at each joint, and `heard` has the ticks at which the
// listener's joint has rung.
pub type Signal {
  pub readonly route: Route,
  pub readonly beats: Beats,
  pub readonly listener: Int,
  pub readonly clock: Int,
  pub readonly ringing: List<Int?>,
  pub readonly heard: List<Int>,
}
  claim @ringing.size == @route.approaches.size and 0 <= @listener < @ringing.size
  // A joint only rings with a knock that was really struck, and has had just the time to get there
  // through connected pipe.
  claim every joint in 0..@ringing.size {
    if @ringing[joint] is some(knock) {
      0 <= knock < @beats.size and @route.approaches[joint]?.distance == @clock - @beats[knock]
    }
  }
  // The listener has heard the message's true rhythm so far, or else has missed a knock for good.
  claim is_faithful(@heard, @beats, delay(@route, @listener), @clock)
    or (@heard.size < @beats.size and @beats[@heard.size] + delay(@route, @listener) <= @clock)

pub spec fn delay(route: Route, joint: Int) -> Int {
  if route.approaches.get(joint) is some(some(approach)) { approach.distance } else { 0 }
}

spec fn is_faithful(heard: [Int], beats: [Int], lag: Int, clock: Int) -> Bool {
  heard.size <= beats.size
    and every k in 0..heard.size { heard[k] == beats[k] + lag and heard[k] <= clock }
}

// No knock has been lost so far, except past the stopcock. Each is at every other joint that it's
// had just the time to reach, and the listener has heard all those that are due.
pub spec fn is_intact(message: Signal) -> Bool {
  (route, beats, clock) = (message.route, message.beats, message.clock)
  every knock, beat in beats {
    (every joint in 0..message.ringing.size {
      if route.always_reaches(joint) and beat + delay(route, joint) == clock {
        message.ringing[joint] == knock
      }
    })
      and if route.always_reaches(message.listener)
          and beat + delay(route, message.listener) <= clock {
            knock < message.heard.size
          }
  }
}

// The clock starts below zero, to give the knocker `wait` ticks before the first beat.
pub fn Signal.new(route: Route, beats: Beats, listener: Int, wait: Size) -> Signal {
  require 0 <= listener < route.approaches.size
  claim is_intact(result)

  ringing: List<Int?> = List.filled(route.approaches.size, none)
  Signal { route, beats, listener, clock: -1 - wait, ringing, heard: [] }
}

// `next` is the same message a tick later. Each knock has gone on by one joint, and nothing but the
// hand and a shut stopcock has stopped any.
pub spec fn moves_on(was: Signal, next: Signal, held: [Int], is_stopcock_open: Bool) -> Bool {
  is_same_message =
    identical(next.route, was.route) and next.beats == was.beats and next.listener == was.listener
  have_knocks_moved = every joint, way_in in next.route.approaches {
    if held.has(joint) {
      not next.is_ringing(joint)
    } else if joint == next.route.source {
      next.is_ringing(joint) == next.beats.has(next.clock)
    } else if way_in is some(approach) {
      if approach.from == next.route.plumbing.stopcock and not is_stopcock_open {
        not next.is_ringing(joint)
      } else {
        was.ringing.get(approach.from) == some(next.ringing[joint])
      }
    }
  }

  is_same_message
    and next.clock == was.clock + 1
    and have_knocks_moved
    and next.heard == was.heard + (if next.is_ringing(next.listener) { [next.clock] } else { [] })
    and if held.is_empty() and is_intact(was) { is_intact(next) }
}

// Moves on by one tick, while a hand is closed around the joints `held`.
pub fn Signal.advance(edit self, held: [Int], is_stopcock_open: Bool) {
  claim moves_on(old self, self, held, is_stopcock_open)

  // A knock never jumps. It comes from a joint next door, and it stops at the hand and at a shut
  // stopcock.
  claim every joint in 0..@ringing.size {
    if @ringing[joint] is some(knock) {
      not held.has(joint)
        and (joint == @route.source or any other in 0..@ringing.size {
          @route.plumbing.are_linked(other, joint)
            and (old @ringing)[other] == knock
            and (is_stopcock_open or other != @route.plumbing.stopcock)
        })
    }
  }

  ringing = List.filled_by(@ringing.size, joint => if held.has(joint) {
    none
  } else {
    @next_at(joint, is_stopcock_open)
  })

  @clock += 1
  if ringing[@listener] is not none { @heard.push(@clock) }
  @ringing = ringing
}

fn Signal.next_at(self, joint: Int, is_stopcock_open: Bool) -> Int? {
  if joint == @route.source { return @beats.find(@clock + 1) }
  approach = try @route.approaches[joint]
  if approach.from == @route.plumbing.stopcock and not is_stopcock_open { return none }
  @ringing[approach.from]
}

pub fn Signal.is_ringing(self, joint: Int) -> Bool { @ringing.get(joint) is some(some(_)) }

// Which of the beats is at a joint.
pub fn Signal.knock_at(self, joint: Int) -> Int? {
  claim (result is not none) == @is_ringing(joint)

  try @ringing.get(joint)
}

pub fn Signal.is_heard_whole(self) -> Bool { @heard.size == @beats.size }

// Whether the last knock has been struck, and every shiver has died away.
pub fn Signal.is_over(self) -> Bool {
  @beats.all(beat => beat <= @clock) and @ringing.all(knock => knock is none)
}

pub spec fn has_died_away(message: Signal) -> Bool {
  (every beat in message.beats { beat <= message.clock })
    and every joint in 0..message.ringing.size { not message.is_ringing(joint) }
}

// The two are the same message at the same tick, and differ only past the stopcock.
spec fn agree(one: Signal, other: Signal) -> Bool {
  identical(one.route, other.route)
    and (one.beats == other.beats and one.clock == other.clock)
    and (one.listener == other.listener and one.heard == other.heard)
    and every joint in 0..one.ringing.size {
      if one.route.always_reaches(joint) { one.ringing[joint] == other.ringing[joint] }
    }
}

// Whatever the hand holds, the listener hears just what they would have with the stopcock shut. So
// turning it can't spoil a move, and bring a question.
pub proof fn ignores_stopcock(
  turned: Signal,
  shut: Signal,
  next_turned: Signal,
  next_shut: Signal,
  held: [Int],
  is_stopcock_open: Bool,
) {
  require agree(turned, shut) and shut.route.always_reaches(shut.listener)
  require moves_on(turned, next_turned, held, is_stopcock_open)
    and moves_on(shut, next_shut, held, false)
  claim agree(next_turned, next_shut)
}

// If no hand has touched a message, then by the time that the pipes are quiet it's all been heard.
pub proof fn arrives_whole(message: Signal) {
  require is_intact(message) and has_died_away(message)
  require message.route.always_reaches(message.listener)
  claim message.is_heard_whole()

  if message.beats.size > 0 {
    has_passed(message, message.beats.size - 1, message.listener)
  }
}

// If the knock hadn't passed this joint, it would be ringing here or on the way here.
proof fn has_passed(message: Signal, knock: Int, joint: Int) {
  require is_intact(message) and has_died_away(message)
  require 0 <= knock < message.beats.size and message.route.always_reaches(joint)
  claim message.beats[knock] + delay(message.route, joint) < message.clock
  decreases delay(message.route, joint)

  if joint != message.route.source and message.route.approaches[joint] is some(approach) {
    has_passed(message, knock, approach.from)
  }
}
