// A game of chess, which can only ever be a legal one.
import ./board { Board, Move, Side }
import ./legal { is_in_check, is_legal, legal_moves }

// The players call it a draw after this many turns, by when the walls are full.
pub const most_turns = 70

// A player who is this many pawns behind gives up, but not in the first turns of a long night.
const hopeless_deficit = 10
const hopeful_turns = 40

const opening: Board = Board()

pub data Turn { before: Board, move: Move }

pub type Ending = checkmate | resignation | stalemate | repetition | too_few_pieces | too_tired

// The board is what comes of playing legal moves, one after another, from the opening position.
pub type Game { pub readonly board: Board, pub readonly turns: List<Turn> }
  claim every turn in @turns { is_legal(turn.before, turn.move) }
  claim every k in 0..@turns.size { identical(@turns[k].before, board_after(@turns, k)) }
  claim identical(@board, board_after(@turns, @turns.size))
  claim (@board.turn == :white) == (@turns.size % 2 == 0)

spec fn board_after(turns: [Turn], count: Int) -> Board {
  if turns.get(count - 1) is some(last) { last.before.after(last.move) } else { opening }
}

pub fn Game.new() -> Game { Game { board: opening, turns: [] } }

pub fn Game.play(edit self, move: Move) {
  proved require is_legal(@board, move)
  claim @turns == old @turns + [Turn { before: old @board, move }]

  @turns.push(Turn { before: @board, move })
  @board = @board.after(move)
}

// The game as it stood after its first `count` turns.
pub fn Game.rewound_to(self, count: Int) -> Game {
  require 0 <= count <= @turns.size
  claim identical(result.turns, @turns[..count])

  Game {
    board: if count < @turns.size { @turns[count].before } else { @board },
    turns: @turns[..count],
  }
}

// Where there's a loser, it's the side whose turn it is.
pub fn Game.ending(self) -> Ending? {
  spec is_stuck = not legal.can_move(@board)
  claim (result == :checkmate) == (is_stuck and is_in_check(@board, @board.turn))
  claim (result == :stalemate) == (is_stuck and not is_in_check(@board, @board.turn))

  // The other endings each have their reason, and the game only goes on if there's none.
  spec is_hopeless = @turns.size >= 2 * 20
    and @board.material(@board.turn) + 10 <= @board.material(@board.turn.other())
  spec is_third_time = @turns.count(turn => is_same_position(turn.before, @board)) >= 2
  claim (result == :resignation) == (is_hopeless and not is_stuck)
  claim if result == :repetition { is_third_time }
  claim if result == :too_tired { @turns.size >= 2 * 35 }
  claim if result is none { not is_third_time and @turns.size < 2 * 35 }

  // Nobody who still has a pawn, a rook or a queen is told that it's too little to win with.
  claim if result == :too_few_pieces {
    every place in @board.pieces { place?.kind is none | some(:king | :bishop | :knight) }
  }

  // Two bare kings don't play on.
  spec are_kings_alone = every place in @board.pieces { place?.kind is none | some(:king) }
  claim if are_kings_alone { result is not none }

  side = @board.turn
  if legal_moves(@board).is_empty() {
    return if is_in_check(@board, side) { :checkmate } else { :stalemate }
  }

  deficit = @board.material(side.other()) - @board.material(side)
  if deficit >= hopeless_deficit and @turns.size >= hopeful_turns { return :resignation }
  if @turns.count(turn => is_same_position(turn.before, @board)) >= 2 { return :repetition }
  if Side.all.all(player => lacks_mating_pieces(@board, player)) { return :too_few_pieces }
  if @turns.size >= most_turns { :too_tired } else { none }
}

// A square that a pawn has just skipped only matters if it allows another move.
fn is_same_position(a: Board, b: Board) -> Bool {
  Board { ..a, skipped: b.skipped } == b and legal_moves(a) == legal_moves(b)
}

fn lacks_mating_pieces(position: Board, side: Side) -> Bool {
  position.material(side) <= 3 and not position.pieces.has(board.Piece { side, kind: :pawn })
}

// The move in long algebraic notation, such as "Ng1–f3".
pub fn Turn.notation(self) -> Text {
  // Its last mark tells a checkmate from a mere check, and both from any other move.
  spec next = @before.after(@move)
  spec is_check = is_in_check(next, next.turn)
  claim result.ends_with("#") == (is_check and not legal.can_move(next))
  claim result.ends_with("+") == (is_check and legal.can_move(next))

  (move, side) = (@move, @before.turn)
  after = @before.after(move)
  check = check_mark(after)
  if @before.is_castling(move) {
    return if move.to.file > move.from.file { "O-O{check}" } else { "O-O-O{check}" }
  }

  letter = if @before.at(move.from) is some(piece) { piece.kind.letter } else { "" }
  link = if after.material(side.other()) < @before.material(side.other()) { "×" } else { "–" }
  promotion = if @before.is_promotion(move) { "={move.promotion.kind.letter}" } else { "" }
  "{letter}{move.from.name()}{link}{move.to.name()}{promotion}{check}"
}

fn check_mark(position: Board) -> Str {
  if not is_in_check(position, position.turn) { return "" }
  if legal_moves(position).is_empty() { "#" } else { "+" }
}
