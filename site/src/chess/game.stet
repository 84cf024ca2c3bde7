// A game of chess, which can only ever be a legal one.
import ./board { Board, Move, Side }
import ./legal { is_in_check, is_legal, legal_moves }

// The players call it a draw after this many turns, by when the walls are full.
pub const most_turns = 70

// A player who is this many pawns behind gives up, but not in the first turns of a long night.
const hopeless_deficit = 10
const hopeful_turns = 40

const opening: Board = Board()

pub data Turn { before: Board, move: Move }

pub type Ending = checkmate | resignation | stalemate | repetition | too_few_pieces | too_tired

// The board is what comes of playing legal moves, one after another, from the opening position.
pub type Game { pub readonly board: Board, pub readonly turns: List<Turn> }
  claim every turn in @turns { is_legal(turn.before, turn.move) }
  claim every k in 0..@turns.size { identical(@turns[k].before, board_after(@turns, k)) }
  claim identical(@board, board_after(@turns, @turns.size))

spec fn board_after(turns: [Turn], count: Int) -> Board {
  if turns.get(count - 1) is some(last) { last.before.after(last.move) } else { opening }
}

pub fn Game.new() -> Game { Game { board: opening, turns: [] } }

pub fn Game.play(edit self, move: Move) {
  proved require is_legal(@board, move)
  claim @turns == old @turns + [Turn { before: old @board, move }]

  @turns.push(Turn { before: @board, move })
  @board = @board.after(move)
}

// Where there's a loser, it's the side whose turn it is.
pub fn Game.ending(self) -> Ending? {
  side = @board.turn
  if legal_moves(@board).is_empty() {
    return if is_in_check(@board, side) { :checkmate } else { :stalemate }
  }

  deficit = @board.material(side.other()) - @board.material(side)
  if deficit >= hopeless_deficit and @turns.size >= hopeful_turns { return :resignation }
  if @turns.count(turn => turn.before == @board) >= 2 { return :repetition }
  if Side.all.all(player => lacks_mating_pieces(@board, player)) { return :too_few_pieces }
  if @turns.size >= most_turns { :too_tired } else { none }
}

fn lacks_mating_pieces(position: Board, side: Side) -> Bool {
  position.material(side) <= 3 and not position.pieces.has(board.Piece { side, kind: :pawn })
}

// The move in long algebraic notation, such as "Ng1–f3".
pub fn Turn.notation(self) -> Text {
  (move, side) = (@move, @before.turn)
  after = @before.after(move)
  check = if is_in_check(after, side.other()) { "+" } else { "" }
  if @before.is_castling(move) {
    return if move.to.file > move.from.file { "O-O{check}" } else { "O-O-O{check}" }
  }

  letter = if @before.at(move.from) is some(piece) { piece.kind.letter } else { "" }
  link = if after.material(side.other()) < @before.material(side.other()) { "×" } else { "–" }
  promotion = if @before.is_promotion(move) { "={move.promotion.kind.letter}" } else { "" }
  "{letter}{move.from.name()}{link}{move.to.name()}{promotion}{check}"
}
