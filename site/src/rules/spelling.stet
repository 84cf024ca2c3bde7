// What a fern says. It's read from its own standing ribs, with no look at the game.
import ../chess/board { Move, Promotion }
import ./code { short_pause }
import ./frost { Fern }
import ./night { Night }

// The five parts of a move, each with its first and last knock, counting from 0.
pub table Group | label: Str  | first: Int | last: Int {
  from_file     | "from file" | 0          | 3
  from_rank     | "from rank" | 3          | 6
  to_file       | "to file"   | 6          | 9
  to_rank       | "to rank"   | 9          | 12
  promotion     | "promotion" | 12         | 14
}

pub type Gap = short | long

// The tick at which a knock's rib grew, if it did and still stands.
fn standing_since(fern: Fern, knock: Int) -> Int? {
  claim (result is not none) == stands(fern, knock)

  fern.ribs.first_where(rib => rib.knock == knock and rib.melted_at is none)?.grown_at
}

// The ticks from one knock to the next, if both their ribs stand.
pub fn pause_after(fern: Fern, knock: Int) -> Int? {
  (from, to) = (try standing_since(fern, knock), try standing_since(fern, knock + 1))
  to - from
}

pub fn gap_after(fern: Fern, knock: Int) -> Gap? {
  pause = try pause_after(fern, knock)
  if pause > short_pause { :long } else { :short }
}

// A group's long gaps are worth 1, 2 and 4 in turn.
fn number_of(fern: Fern, group: Group) -> Int? {
  (ones, twos) = (try gap_after(fern, group.first), try gap_after(fern, group.first + 1))
  fours: Gap = if group == :promotion { :short } else { try gap_after(fern, group.first + 2) }
  Int(ones) + 2 * Int(twos) + 4 * Int(fours)
}

// A group's letter, digit or piece.
pub fn sign_of(fern: Fern, group: Group) -> Str? {
  // It's there just if every one of its knocks has a standing rib, and a question spells nothing.
  claim (result is not none)
    == (fern.purpose != :question
      and every knock in group.first..=group.last { stands(fern, knock) })

  if fern.purpose == :question { return none }
  name_of(group, try number_of(fern, group))
}

fn name_of(group: Group, number: Int) -> Str {
  match group {
    :from_file | :to_file => "abcdefgh"[number..number + 1]
    :from_rank | :to_rank => "12345678"[number..number + 1]
    :promotion => Promotion.all[number].name
  }
}

pub spec fn stands(fern: Fern, knock: Int) -> Bool {
  any rib in fern.ribs { rib.knock == knock and rib.melted_at is none }
}

// No fern in the house shows a wrong sign. With the claim of `sign_of`, a move's whole fern
// therefore spells the move that was knocked.
pub proof fn never_misspells(tonight: Night, spot: Int, index: Int, group: Group) {
  require 0 <= spot < tonight.spots.size and 0 <= index < tonight.spots[spot].ferns.size

  spec fern = tonight.spots[spot].ferns[index]
  claim if sign_of(fern, group) is some(sign) {
    night.move_of(tonight.messages[fern.message], tonight.exchange) is some(move)
      and sign == true_sign(move, group)
  }
}

spec fn true_sign(move: Move, group: Group) -> Str {
  match group {
    :from_file => ["a", "b", "c", "d", "e", "f", "g", "h"][move.from.file]
    :from_rank => ["1", "2", "3", "4", "5", "6", "7", "8"][move.from.rank]
    :to_file => ["a", "b", "c", "d", "e", "f", "g", "h"][move.to.file]
    :to_rank => ["1", "2", "3", "4", "5", "6", "7", "8"][move.to.rank]
    :promotion => move.promotion.name
  }
}
