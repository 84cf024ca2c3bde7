// Which moves the laws of chess allow.
import ./board { Board, Move, Piece, Promotion, Side, Square, squares }

pub fn is_legal(position: Board, move: Move) -> Bool {
  // Nobody moves the other side's piece, takes their own, or leaves their king in check.
  claim if result { position.at(move.from)?.side == position.turn }
  claim if result { position.at(move.to)?.side != position.turn }
  claim if result { not is_in_check(position.after(move), position.turn) }

  piece = position.at(move.from) else return false
  if piece.side != position.turn or position.at(move.to)?.side == piece.side { return false }
  if move.promotion != :queen and not position.is_promotion(move) { return false }

  can_reach = if piece.kind == :pawn {
    can_pawn_reach(position, move)
  } else if position.is_castling(move) {
    can_castle(position, move)
  } else {
    attacks(position, move.from, move.to)
  }

  can_reach and not is_in_check(position.after(move), piece.side)
}

pub spec fn can_move(position: Board) -> Bool {
  any move: Move { is_legal(position, move) }
}

pub fn legal_moves(position: Board) -> List<Move> {
  claim every move in result { is_legal(position, move) }
  claim every move: Move {
    if is_legal(position, move) { result.has(move) }
  }

  candidates(position).filter(move => is_legal(position, move))
}

// Every way to put one of the mover's pieces on some square.
fn candidates(position: Board) -> List<Move> {
  claim every move: Move {
    if is_candidate(position, move) { result.has(move) }
  }

  var moves = List<Move>()
  for start, from in squares {
    invariant every move: Move {
      if is_candidate(position, move) and number(move.from) < start { moves.has(move) }
    }

    if position.at(from)?.side != position.turn { continue }
    for end, to in squares {
      invariant every move: Move {
        if is_candidate(position, move)
            and (number(move.from) < start or (move.from == from and number(move.to) < end)) {
          moves.has(move)
        }
      }

      if position.is_promotion(Move { from, to }) {
        for promotion in Promotion.all { moves.push(Move { from, to, promotion }) }
      } else {
        moves.push(Move { from, to })
      }
    }
  }

  moves
}

spec fn is_candidate(position: Board, move: Move) -> Bool {
  position.at(move.from)?.side == position.turn
    and (move.promotion == :queen or position.is_promotion(move))
}

// A square's position in `squares`.
spec fn number(square: Square) -> Int { square.rank * 8 + square.file }

pub fn is_in_check(position: Board, side: Side) -> Bool {
  king = Piece { side, kind: :king }
  squares.any(square => position.at(square) == king and is_attacked(position, square, side.other()))
}

pub fn is_attacked(position: Board, target: Square, attacker: Side) -> Bool {
  squares.any(from => position.at(from)?.side == attacker and attacks(position, from, target))
}

fn attacks(position: Board, from: Square, to: Square) -> Bool {
  piece = position.at(from) else return false
  (across, along) = ((to.file - from.file).abs(), (to.rank - from.rank).abs())
  (is_straight, is_diagonal) = ((across == 0) != (along == 0), across == along and across > 0)
  match piece.kind {
    :pawn => across == 1 and to.rank - from.rank == piece.side.forward
    :knight => across * along == 2
    :bishop => is_diagonal and is_clear_between(position, from, to)
    :rook => is_straight and is_clear_between(position, from, to)
    :queen => (is_straight or is_diagonal) and is_clear_between(position, from, to)
    :king => max(across, along) == 1
  }
}

// The two squares have to share a file, a rank or a diagonal.
fn is_clear_between(position: Board, from: Square, to: Square) -> Bool {
  (across, along) = (to.file - from.file, to.rank - from.rank)
  steps = max(across.abs(), along.abs())
  for step in 1..steps {
    square = Square {
      file: from.file + across / steps * step,
      rank: from.rank + along / steps * step,
    }

    if position.at(square) is not none { return false }
  }

  true
}

fn can_pawn_reach(position: Board, move: Move) -> Bool {
  is_occupied = position.at(move.to) is not none
  if attacks(position, move.from, move.to) { return is_occupied or position.skipped == move.to }
  if is_occupied or move.from.file != move.to.file { return false }

  side = position.turn
  steps = (move.to.rank - move.from.rank) * side.forward
  is_unmoved = move.from.rank == side.home_rank + side.forward
  steps == 1 or (steps == 2 and is_unmoved and is_clear_between(position, move.from, move.to))
}

// The square where the rook lands is the one that the king passes over.
fn can_castle(position: Board, move: Move) -> Bool {
  rook = move.castling_rook()
  move.from.rank == move.to.rank
    and position.castling_rooks.has(rook.from)
    and rook.from.rank == position.turn.home_rank
    and is_clear_between(position, move.from, rook.from)
    and not is_in_check(position, position.turn)
    and not is_attacked(position, rook.to, position.turn.other())
}
