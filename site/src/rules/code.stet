// The code that the neighbors knock in. A move is fifteen knocks, and each of the fourteen pauses
// between them is one binary digit: three each for the file and the rank that the piece leaves,
// three each for those that it lands on, and two for what a pawn becomes.
import ../chess/board { Line, Move, Promotion, Square }

// Times are in ticks.
pub const ticks_per_second = 30
pub const short_pause = 6
pub const long_pause = 14

pub const knocks_per_move = 15

// The tick at which each knock of a message is struck.
pub type Beats = List<Int> where is_rising(it)

pub fn is_rising(ticks: [Int]) -> Bool {
  every later in 0..ticks.size {
    ticks[later] >= 0 and every earlier in 0..later { ticks[earlier] < ticks[later] }
  }
}

// "What was that?" hesitates, and then hurries to its end.
pub const question: Beats = [0, 20, 32, 40, 45]

pub fn encode(move: Move) -> Beats {
  claim result.size == knocks_per_move
  claim every k in 0..14 { result[k + 1] - result[k] == pause(move, k) }

  var beats: List<Int> = [0]
  for k in 0..14 { beats.push(beats[k] + pause(move, k)) }

  beats
}

pub fn pause(move: Move, index: Int) -> Int {
  numbers = [move.from.file, move.from.rank, move.to.file, move.to.rank, Int(move.promotion)]
  place_value = [1, 2, 4][index % 3]
  if numbers[index / 3] / place_value % 2 == 1 { long_pause } else { short_pause }
}

// Reads a move from the ticks at which its knocks were heard.
pub fn decode(heard: [Int]) -> Move? {
  claim (result is not none) == (heard.size == knocks_per_move)

  if heard.size != knocks_per_move { return none }
  Move {
    from: Square { file: line_at(heard, 0), rank: line_at(heard, 3) },
    to: Square { file: line_at(heard, 6), rank: line_at(heard, 9) },
    promotion: Promotion.all[digit_at(heard, 12) + 2 * digit_at(heard, 13)],
  }
}

fn line_at(heard: [Int], index: Int) -> Line {
  digit_at(heard, index) + 2 * digit_at(heard, index + 1) + 4 * digit_at(heard, index + 2)
}

fn digit_at(heard: [Int], index: Int) -> Int {
  if heard[index + 1] - heard[index] > short_pause { 1 } else { 0 }
}

// However long the pipe, a move whose knocks all arrive is read as the move that was meant.
pub proof fn reads_back(move: Move, heard: [Int], delay: Int) {
  require heard.size == knocks_per_move
  require every k in 0..heard.size { heard[k] == encode(move)[k] + delay }
  claim decode(heard) == move
}
