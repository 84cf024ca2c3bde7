// How a cold, sleepy amateur picks a move: by a glance at each one, and a good deal of whim.
import random { Rng }
import ./board { Board, Move, Square, squares }
import ./legal { is_attacked, is_in_check, is_legal, legal_moves }

// Scores are in hundredths of a pawn.
const whim = 45
const mate_score = 100_000

pub fn choose_move(position: Board, edit rng: Rng) -> Move? {
  claim if result is some(move) { is_legal(position, move) }
  claim (result is not none) == legal.can_move(position)

  moves = legal_moves(position)

  // Now and then they forget to look for danger, which is how most games get decided.
  caution = if rng.chance(0.4) { 0 } else { 70 }
  scores = moves.map(move => appeal(position, move, caution) + rng.below(whim))
  moves.get(try scores.find_max_by(score => score))
}

fn appeal(position: Board, move: Move, caution: Int) -> Int {
  (side, after) = (position.turn, position.after(move))
  gives_check = is_in_check(after, side.other())
  if gives_check and legal_moves(after).is_empty() { return mate_score }

  lead = after.material(side) - after.material(side.other())
  100 * lead
    - caution * worth_at_risk(after, move.to)
    + style(position, move)
    + (if gives_check { 25 } else { 0 })
}

// The most that the side which has just moved to `landing` fears to lose.
fn worth_at_risk(position: Board, landing: Square) -> Int {
  var most = 0
  for square in squares {
    piece = position.at(square) else continue
    if piece.side == position.turn or not is_attacked(position, square, position.turn) { continue }
    if square == landing or not is_attacked(position, square, piece.side) {
      most = max(most, piece.kind.worth)
    }
  }

  most
}

fn style(position: Board, move: Move) -> Int {
  piece = position.at(move.from) else return 0
  inward = remoteness(move.from) - remoteness(move.to)
  match piece.kind {
    :pawn => 45 - (2 * move.to.file - 7).abs() * 4 + max(inward, 0) * 2
    :knight | :bishop => 10 + inward * 6
    :rook | :queen => 5 + inward * 2
    :king => if position.is_castling(move) { 70 } else { -20 }
  }
}

// How far a square is from the center of the board, in half squares.
fn remoteness(square: Square) -> Int { (2 * square.file - 7).abs() + (2 * square.rank - 7).abs() }
