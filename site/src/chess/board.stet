// The pieces, where they stand, and what a move does to them. legal.stet says which moves are
// allowed.

pub table Side | forward: Int | home_rank: Line {
  white        | 1            | 0
  black        | -1           | 7
}

pub table Kind | letter: Str | worth: Int {
  pawn         | ""          | 1
  knight       | "N"         | 3
  bishop       | "B"         | 3
  rook         | "R"         | 5
  queen        | "Q"         | 9
  king         | "K"         | 0
}

pub table Promotion | kind: Kind {
  queen             | :queen
  rook              | :rook
  bishop            | :bishop
  knight            | :knight
}

// Files and ranks are counted from White's left-hand corner.
pub type Line = Int where 0 <= it <= 7

pub data Square { file: Line, rank: Line }
pub data Piece { side: Side, kind: Kind }

// Castling is written as the king's move. A move that promotes nothing keeps the default promotion.
pub data Move { from: Square, to: Square, promotion: Promotion = :queen }

// `castling_rooks` has the corners whose rooks may still castle, and `skipped` is the square that a
// pawn has just jumped over.
pub data Board {
  pieces: [Piece?; 64],
  turn: Side = :white,
  castling_rooks: List<Square> = [],
  skipped: Square? = none,
}

pub const squares: List<Square> = List.filled_by(64, k => Square { file: k % 8, rank: k / 8 })

const back_rank: [Kind; 8] = [:rook, :knight, :bishop, :queen, :king, :bishop, :knight, :rook]

pub fn Side.other(self) -> Side {
  if self == :white { :black } else { :white }
}

pub fn Square.name(self) -> Text { "{"abcdefgh"[@file..@file + 1]}{@rank + 1}" }

pub fn Board.new() -> Board {
  var board = Board { pieces: [none; 64] }
  for side in Side.all {
    for file, kind in back_rank {
      home = Square { file, rank: side.home_rank }
      board.put(home, Piece { side, kind })
      board.put(Square { file, rank: side.home_rank + side.forward }, Piece { side, kind: :pawn })
      if kind == :rook { board.castling_rooks.push(home) }
    }
  }

  board
}

pub fn Board.at(self, square: Square) -> Piece? { @pieces[square.rank * 8 + square.file] }

pub fn Board.put(edit self, square: Square, piece: Piece?) {
  @pieces[square.rank * 8 + square.file] = piece
}

pub fn Board.is_castling(self, move: Move) -> Bool {
  @at(move.from)?.kind == :king and (move.to.file - move.from.file).abs() == 2
}

pub fn Board.is_promotion(self, move: Move) -> Bool {
  @at(move.from)?.kind == :pawn and move.to.rank == @turn.other().home_rank
}

// What the rook does when the king castles by this move.
pub fn Move.castling_rook(self) -> Move {
  (corner, landing) = if @to.file > @from.file { (7, 5) } else { (0, 3) }
  Move { from: Square { ..@from, file: corner }, to: Square { ..@from, file: landing } }
}

pub fn Board.after(self, move: Move) -> Board {
  claim result.turn != @turn

  // Apart from castling and taking en passant, one piece changes squares and nothing else does.
  spec is_plain =
    not @is_castling(move) and not (@at(move.from)?.kind == :pawn and @skipped == move.to)
  spec landed = if @is_promotion(move) {
    some(Piece { side: @turn, kind: move.promotion.kind })
  } else {
    @at(move.from)
  }

  claim if is_plain and move.from != move.to {
    result.at(move.from) is none and result.at(move.to) == landed and every other: Square {
      other == move.from or other == move.to or result.at(other) == @at(other)
    }
  }

  var next = Board { ..copy self, turn: @turn.other(), skipped: none }
  next.slide(move)
  if @is_castling(move) { next.slide(move.castling_rook()) }
  if @is_promotion(move) {
    next.put(move.to, Piece { side: @turn, kind: move.promotion.kind })
  }

  kind = @at(move.from)?.kind
  if kind == :pawn and @skipped == move.to {
    next.put(Square { ..move.to, rank: move.from.rank }, none)
  }

  if kind == :pawn and (move.to.rank - move.from.rank).abs() == 2 {
    next.skipped = Square { ..move.to, rank: (move.from.rank + move.to.rank) / 2 }
  }

  next.castling_rooks.retain(corner => corner != move.from and corner != move.to)
  if kind == :king {
    next.castling_rooks.retain(corner => corner.rank != @turn.home_rank)
  }

  next
}

fn Board.slide(edit self, move: Move) {
  @put(move.to, @at(move.from))
  @put(move.from, none)
}

// The worth of one side's pieces, in pawns.
pub fn Board.material(self, side: Side) -> Int {
  @pieces.sum(place => if place is some(piece) and piece.side == side {
    piece.kind.worth
  } else {
    0
  })
}
