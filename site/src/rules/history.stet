// Looking back over one game's messages. Each is known by its position in the night's list.
import ../chess/game { Game }
import ./night { Night }

// How many moves had arrived when a message ended, or have by now if it hasn't.
fn turns_after(tonight: Night, message: Int) -> Int {
  tonight.messages.get(message + 1)?.turn else tonight.exchange.turns().size
}

pub fn game_after(tonight: Night, message: Int) -> Game {
  tonight.exchange.games[0].rewound_to(turns_after(tonight, message))
}

pub fn has_delivered(tonight: Night, message: Int) -> Bool {
  turns_after(tonight, message) > tonight.messages[message].turn
}

// The message that delivered a move, which is the last one about it.
pub fn delivery_of(tonight: Night, turn: Int) -> Int {
  require 0 <= turn < tonight.exchange.turns().size

  tonight.messages.find_last_where(sent => sent.turn == turn) else panic("a move came unknocked")
}

// The nearest message before this one that has grown a rib anywhere, melted or not.
pub fn earlier(tonight: Night, message: Int) -> Int? {
  grown(tonight).filter(other => other < message).max()
}

pub fn later(tonight: Night, message: Int) -> Int? {
  grown(tonight).filter(other => other > message).min()
}

// The message of each fern in the house.
fn grown(tonight: Night) -> List<Int> {
  tonight.spots.flat_map(spot => spot.ferns.map(fern => fern.message))
}
