// One game, from its first knock to its last, with the frost that it grows.
import ../chess/board { Move }
import ./code
import ./exchange { Exchange, Neighbor, Purpose }
import ./frost { Fern, Spot }
import ./signal

// `turn` is how many moves had arrived when it began, and so the position of the one that it's
// about.
pub data Message { knocker: Neighbor, purpose: Purpose, turn: Int }

// A message is known by its position in `messages`, and `now` counts the ticks.
pub type Night {
  pub readonly exchange: Exchange,
  pub readonly spots: List<Spot>,
  pub readonly messages: List<Message>,
  pub readonly now: Int = 0,
}
  // No fern is of a message that's yet to come, so each new message begins its own.
  claim every spot in @spots {
    every fern in spot.ferns { 0 <= fern.message <= latest(@messages) }
  }
  // The latest message is the one in the pipes, and each is about a move that's made or pending.
  claim not @messages.is_empty()
  claim is_in_the_pipes(@messages[latest(@messages)], @exchange)
  claim every sent in @messages { 0 <= sent.turn <= @messages[latest(@messages)].turn }
  // Each fern of a move has the rhythm of that move, whichever of its knocks were stopped.
  claim every spot in @spots { is_true_record(spot, @messages, @exchange, @now) }

// The message that's in the pipes.
pub fn Night.message(self) -> Int { latest(@messages) }

fn latest(messages: [Message]) -> Int { messages.size - 1 }

// The move that a message is about.
pub spec fn move_of(sent: Message, talk: Exchange) -> Move? {
  if talk.turns().get(sent.turn) is some(made) { made.move } else { talk.pending }
}

spec fn is_in_the_pipes(sent: Message, talk: Exchange) -> Bool {
  sent.purpose == talk.purpose
    and sent.turn == talk.turns().size - (if talk.pending is none { 1 } else { 0 })
    and move_of(sent, talk) is some(move)
    and (sent.purpose == :question or talk.signal.beats == code.encode(move))
}

spec fn is_true_record(spot: Spot, messages: [Message], talk: Exchange, now: Int) -> Bool {
  every fern in spot.ferns {
    messages.get(fern.message) is some(sent)
      and fern.purpose == sent.purpose
      and (sent.purpose == :question
        or (move_of(sent, talk) is some(move) and frost.keeps_rhythm(fern, move)))
      and (fern.message < latest(messages) or is_on_time(fern, spot.joint, talk.signal, now))
  }
}

// Each rib grew just when its knock was due at the joint.
spec fn is_on_time(fern: Fern, joint: Int, knocks: signal.Signal, now: Int) -> Bool {
  every rib in fern.ribs {
    0 <= rib.knock < knocks.beats.size
      and rib.grown_at
        == now - knocks.clock + knocks.beats[rib.knock] + signal.delay(knocks.route, joint)
  }
}

// Ferns grow at each of `joints`.
pub fn Night.new(take exchange: Exchange, joints: [Int]) -> Night {
  require exchange.pending is not none
  claim result.spots.size == joints.size
  claim every k, spot in result.spots {
    spot.joint == joints[k] and spot.knocks == 0 and spot.ferns.is_empty()
  }

  Night { messages: [message_of(exchange)], exchange, spots: joints.map(joint => Spot(joint)) }
}

fn message_of(talk: Exchange) -> Message {
  Message { knocker: talk.knocker(), purpose: talk.purpose, turn: talk.turns().size }
}

// `next` is the same night a tick later. The message goes on, or is answered if it's over. Each
// knock that's at a spot leaves one rib with this tick and this message, and no other frost
// changes.
pub spec fn follows(was: Night, next: Night, held: [Int], is_stopcock_open: Bool) -> Bool {
  talk = next.exchange
  does_talk_follow = if signal.has_died_away(was.exchange.signal) and was.exchange.ending is none {
    next.message() == was.message() + 1 and exchange.answers(was.exchange, talk)
  } else {
    next.message() == was.message()
      and exchange.carries_on(was.exchange, talk, held, is_stopcock_open)
  }

  next.now == was.now + 1
    and does_talk_follow
    and next.spots.size == was.spots.size
    and every k, spot in next.spots {
      if talk.signal.knock_at(spot.joint) is some(knock) {
        frost.gains_rib(was.spots[k], spot, next.message(), talk.purpose, knock, next.now)
      } else {
        identical(spot, was.spots[k])
      }
    }
}

// Moves on by one tick, while a hand is closed around the joints `held`.
pub fn Night.tick(edit self, held: [Int], is_stopcock_open: Bool) {
  claim follows(old self, self, held, is_stopcock_open)

  // No rib grows under the hand, or on a pipe that's cut off from the knocker.
  claim every k, spot in @spots {
    if spot.knocks != (old @spots)[k].knocks {
      not held.has(spot.joint) and @exchange.signal.route.reaches(spot.joint)
    }
  }

  if @exchange.reply() { @messages.push(message_of(@exchange)) }
  @carry_knocks(held, is_stopcock_open)
  for edit spot in @spots { record_knock(edit spot, @messages, @exchange, @now) }
}

fn Night.carry_knocks(edit self, held: [Int], is_stopcock_open: Bool) {
  claim exchange.carries_on(old @exchange, @exchange, held, is_stopcock_open)
  claim identical(self, Night { ..old self, exchange: @exchange, now: old @now + 1 })

  @now += 1
  @exchange.advance(held, is_stopcock_open)
}

fn record_knock(edit spot: Spot, messages: [Message], talk: Exchange, now: Int) {
  proved require messages.last() is some(sent) and is_in_the_pipes(sent, talk)
  proved require is_true_record(spot, messages, talk, now)
  claim is_true_record(spot, messages, talk, now)
  claim if talk.signal.knock_at(old spot.joint) is some(knock) {
    frost.gains_rib(old spot, spot, latest(messages), talk.purpose, knock, now)
  } else {
    identical(spot, old spot)
  }

  knock = talk.signal.knock_at(spot.joint) else return
  spot.hear(latest(messages), talk.purpose, knock, now)
}

// The two have the same game and the same record of knocks, whichever of their ribs have melted.
pub spec fn has_same_record(was: Night, next: Night) -> Bool {
  identical(next.exchange, was.exchange)
    and next.messages == was.messages
    and next.now == was.now
    and next.spots.size == was.spots.size
    and every k, spot in next.spots { frost.has_same_knocks(was.spots[k], spot) }
}

pub spec fn Night.drops(self) -> Int { @spots.sum(spot => spot.drops()) }

// Returns false if the rib had melted already.
pub fn Night.melt(edit self, spot: Int, fern: Int, rib: Int) -> Bool {
  claim frost.melts_rib((old @spots)[spot], @spots[spot], fern, rib, @now)
  claim result == ((old @spots)[spot].ferns[fern].ribs[rib].melted_at is none)
  claim @drops() == old @drops() + (if result { @spots[spot].ferns[fern].purpose.force } else { 0 })

  // The game and the other spots are left alone.
  claim identical(self, Night { ..old self, spots: @spots }) and @spots.size == old @spots.size
  claim every k, other in @spots { k == spot or identical(other, (old @spots)[k]) }

  @spots[spot].melt(fern, rib, @now)
}
