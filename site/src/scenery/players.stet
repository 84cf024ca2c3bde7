// Vera and Osip, who sit by the pipe with a spoon each.
import shading { Vec2, direction, mix, saturate, sin, smoothstep, vec2 }
import ../draw/sketch { Sketch }
import ../house/rooms { Room }
import ../rules/exchange { Exchange, Neighbor }
import ./figure { Look, Mood, Pose, add_person, seated }
import ./props

const bubble = 0x201830

const vera = Look { coat: 0xc84850, wool: 0xf0d8a0, hair: 0xd8d4dc, headwear: :bun }

const osip = Look {
  coat: 0x4c80b8,
  wool: 0xe8a038,
  skin: 0xe0a888,
  hair: 0xc8c4c0,
  headwear: :fur_hat,
  has_beard: true,
}

pub fn room_of(player: Neighbor) -> Room {
  if player == :upstairs { :vera } else { :osip }
}

pub fn seat_of(player: Neighbor) -> Vec2 {
  room_of(player).floor_at(if player == :upstairs { 10 } else { 30 })
}

pub fn add_player(edit pen: Sketch, player: Neighbor, talk: Exchange, phase: F32, mood: Mood) {
  pen.move_to(seat_of(player), if player == :upstairs { 1 } else { -1 }, 1.1)
  props.add_chair(edit pen, 0x7a4c38)
  props.add_table(edit pen, 8, 1.1)
  props.add_candle(edit pen, vec2(8, 5), mood.time, reach: 17)

  look = if player == :upstairs { vera } else { osip }
  absorbed = Mood { ..mood, alertness: 0 }
  if talk.knocker() == player {
    add_knocker(edit pen, look, talk, F32(talk.signal.clock) + phase, absorbed)
  } else {
    add_listener(edit pen, look, mood.alertness, absorbed)
  }
}

// The knocker thinks, chin in hand, until it's time to reach for the pipe. The spoon touches it on
// each beat.
fn add_knocker(edit pen: Sketch, look: Look, talk: Exchange, clock: F32, mood: Mood) {
  var off_beat: F32 = 99
  for beat in talk.signal.beats { off_beat = min(off_beat, (F32(beat) - clock).abs()) }
  (reach, swing) =
    (smoothstep(24, 11, off_beat), saturate(off_beat / 4) * F32(talk.purpose.force).sqrt())

  hand = vec2(1.7, 7.4).mix(vec2(3.5 - swing * 0.7, 5.9 + swing * 0.4), reach)
  bowl = hand + direction(mix(0.5, 0.45 + swing * 0.9, reach)) * 1.6
  pen.line([hand, bowl], 0.12, 0xf0f0f0)
  pen.dot(bowl, 0.38, 0xf0f0f0)
  add_person(edit pen, look, Pose { ..seated(hand, vec2(2, 4.4), 0.6), gaze: -0.25 * reach }, mood)

  // The marks read the same way round, whichever way the player faces.
  pen.move_to(pen.in_world(vec2(3.2, 11.3 + sin(mood.time * 3) * 0.1)))
  if talk.purpose == :question { add_question_mark(edit pen) }
  if talk.purpose == :repeat and talk.pending is not none { add_exclamation_mark(edit pen) }
}

// The listener leans in and cups an ear while the knocks are coming.
fn add_listener(edit pen: Sketch, look: Look, attention: F32, mood: Mood) {
  rubbing = vec2(2.2, 5.6 + sin(mood.time * 7) * 0.25)
  pose = seated(rubbing.mix(vec2(1, 8.7), attention), vec2(2.4, 5.6), attention * 1.3)
  add_person(edit pen, look, pose, mood)
}

fn add_question_mark(edit pen: Sketch) {
  pen.oval(vec2(0, 1.45), 1.9, 2.5, bubble)
  hook = List.filled_by(8, k => vec2(0, 2.2) + direction(3 - F32(k) * 0.65) * 0.8)
  pen.line(hook + [vec2(0, 0.85)], 0.24, 0xe0a8ff)
  pen.dot(vec2(0, 0), 0.3, 0xe0a8ff)
  pen.shine(2.5, count: 9)
}

fn add_exclamation_mark(edit pen: Sketch) {
  pen.oval(vec2(0, 1.45), 1.9, 2.5, bubble)
  pen.limb(vec2(0, 0.9), vec2(0, 2.7), 0.18, 0.36, 0xffe8a0)
  pen.dot(vec2(0, 0), 0.3, 0xffe8a0)
  pen.shine(2.5, count: 2)
}
