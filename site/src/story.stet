// The words under the picture.
import ./chess/game { Ending }
import ./gpu_state { GpuState }
import ./house/pipework { is_near_stopcock, main_joints }
import ./reading { Reading }
import ./rules/exchange { Exchange }
import ./rules/history
import ./rules/night { Night }
import ./world { World }

const moves_shown = 3

// The caption that the page shows. `news` is the last frame's caption of the night.
pub fn choose_caption(state: GpuState, opened: Reading?, news: Str) -> Text {
  match state {
    :lost | :replaced(_) => "The picture is lost for now. The night will wait."
    :missing => "This page needs WebGPU."
    :sought | :working(_) => if opened is some(shown) { caption_of_pick(shown) } else { news }
  }
}

// What's going on, in a sentence or two.
pub fn caption(house: World) -> Text {
  talk = house.night.exchange
  if talk.ending is some(ending) {
    boiler = if house.boiler_warmth() is none {
      ""
    } else {
      " The boiler catches, but it won't last."
    }

    return outcome(ending, talk) + boiler
  }

  if house.hand is some(warm) and is_near_stopcock(warm.touch.at) {
    state = if house.is_stopcock_open { "open" } else { "shut" }
    return "{progress(talk)} The vacant flat's stopcock is {state}."
  }

  grip = match house.hand?.grip {
    none => ""
    some(joint) if main_joints.has(joint) => " Your hand muffles the pipe."
    some(_) => " You're holding a side pipe, and the game goes by the copper one."
  }

  progress(talk) + grip
}

fn progress(talk: Exchange) -> Text {
  (mover, listener) = (talk.mover.first_name, talk.mover.other().first_name)
  if talk.pending is none and talk.turns().last() is some(turn) {
    return "{listener} has heard it all: {turn.notation()}."
  }

  has_begun = talk.signal.clock >= 0
  match talk.purpose {
    :move if has_begun => "{mover} knocks a move."
    :move => "{mover} is thinking."
    :question if has_begun => "{listener} knocks a puzzled question."
    :question => "{listener} waits, and listens."
    :repeat => "{mover} knocks the move again, twice as hard."
  }
}

fn outcome(ending: Ending, talk: Exchange) -> Text {
  proved require talk.ending == ending

  // The loser is whoever plays the side that's to move, which is the one that's mated or far
  // behind.
  spec loser = if talk.games[0].board.turn == :white { talk.white } else { talk.white.other() }
  claim if ending == :resignation { result == "{loser.first_name} resigns." }
  claim if ending == :checkmate { result == "Checkmate, and {loser.other().first_name} wins." }

  match ending {
    :checkmate => "Checkmate, and {talk.mover.first_name} wins."
    :resignation => "{talk.mover.other().first_name} resigns."
    :stalemate => "It's a stalemate."
    :repetition => "They've been here twice before, so it's a draw."
    :too_few_pieces => "There's too little left to win with, so it's a draw."
    :too_tired => "Their fingers are numb, so they call it a draw."
  }
}

// The last few moves that have arrived, as on a score sheet.
pub fn score(talk: Exchange) -> Text {
  turns = talk.turns()
  first = max((turns.size + 1) / 2 - moves_shown, 0) * 2
  var words = List<Text>()
  for k in first..turns.size {
    if k % 2 == 0 { words.push("{k / 2 + 1}.") }
    words.push(turns[k].notation())
  }

  words.join(" ")
}

// A move with its number, such as "3. d2–d4" or "3… Bf8–b4+".
pub fn numbered(talk: Exchange, turn: Int) -> Text {
  "{turn / 2 + 1}{if turn % 2 == 0 { "." } else { "…" }} {talk.turns()[turn].notation()}"
}

pub fn caption_of_pick(shown: Reading) -> Text {
  message = shown.message else return "No move has arrived yet."
  describe(shown.house.night, message)
}

// What one of the night's messages was. A move is only named by the message that delivered it.
fn describe(tonight: Night, message: Int) -> Text {
  sent = tonight.messages[message]
  (knocker, number) = (sent.knocker.first_name, sent.turn / 2 + 1)
  if sent.purpose == :question { return "{knocker}'s question about move {number}." }
  if not history.has_delivered(tonight, message) {
    return "{knocker}'s move {number}, not heard whole."
  }

  verb = if sent.purpose == :repeat { "repeated" } else { "knocked" }
  "{numbered(tonight.exchange, sent.turn)}, {verb} by {knocker}."
}
