// The two chessboards. Each is drawn from its own player's game, or while Read is on, as it once
// stood.
import shading { Vec2, smoothstep, vec2 }
import ../chess/board { Move, Square, squares }
import ../chess/game { Game, Turn }
import ../draw/chessmen { Chessman }
import ../draw/sketch { Sketch }
import ../house/rooms { Area }
import ../rules/code
import ../rules/exchange { Exchange, Neighbor }

const sliding_seconds = 0.8

pub fn add_board(edit pen: Sketch, talk: Exchange, owner: Neighbor) {
  add_squares(edit pen, owner, 0x40281c, 0x7c5238, 0xb8966a)
  if talk.game_of(owner).turns.last() is some(turn) { mark(edit pen, turn.move, 0xf0c030, 0.45) }
  if owner == talk.mover and talk.pending is some(move) { mark(edit pen, move, 0x58b8ff, 0.75) }
  if owner != talk.mover and talk.purpose != :question {
    add_tally(edit pen, talk.signal.heard.size)
  }
}

// A board from the past is made of ice, where a live one is made of wood.
pub fn add_past_board(edit pen: Sketch, past: Game, owner: Neighbor) {
  add_squares(edit pen, owner, 0xa8d4f8, 0x406898, 0x6890bc)
  if past.turns.last() is some(turn) { mark(edit pen, turn.move, 0xc88c18, 0.9) }
}

fn add_squares(edit pen: Sketch, owner: Neighbor, frame: u32, dark: u32, light: u32) {
  area = rooms.boards[Int(owner)]
  pen.move_to(area.center + area.size * vec2(-0.5, 0.5), scale: area.size.x / 8)
  pen.box(-0.3, -0.85, 8.3, 8.3, frame)
  pen.shine(1)
  for square in squares {
    tint(edit pen, square, if (square.file + square.rank) % 2 == 0 { dark } else { light }, 1)
  }
}

fn mark(edit pen: Sketch, move: Move, color: u32, opacity: F32) {
  for square in [move.from, move.to] { tint(edit pen, square, color, opacity) }
}

fn tint(edit pen: Sketch, square: Square, color: u32, opacity: F32) {
  (x, y) = (F32(square.file), F32(square.rank))
  pen.box(x, y, x + 1, y + 1, color)
  pen.shine(1, opacity)
}

// The listener counts the knocks of a move along the bottom of the frame.
fn add_tally(edit pen: Sketch, heard: Int) {
  for k in 0..code.knocks_per_move {
    pen.dot(vec2(0.5 + F32(k) / 2, -0.43), 0.15, if k < heard { 0xb0e0ff } else { 0x140c08 })
    pen.shine(2)
  }
}

pub fn men_on(talk: Exchange, owner: Neighbor, seconds_since_move: F32) -> List<Chessman> {
  men_of(talk.game_of(owner), owner, seconds_since_move)
}

pub fn men_of(
  game: Game,
  owner: Neighbor,
  seconds_since_move: F32 = sliding_seconds,
) -> List<Chessman> {
  area = rooms.boards[Int(owner)]
  (size, slide) = (area.size.x / 8, smoothstep(0, sliding_seconds, seconds_since_move))
  var men = List<Chessman>()

  // Until a move has landed, the pieces are those from before it. One that it takes shrinks away.
  sliding: read Turn? = if slide < 1 { game.turns.last() } else { none }
  shown = if sliding is some(turn) { turn.before } else { game.board }
  for square in squares {
    if shown.at(square) is some(piece)
        and piece.side == game.board.turn
        and game.board.at(square) != piece {
      men.push(Chessman { piece, at: center_of(square, area), size: size * (1 - slide) })
    }
  }

  for square in squares {
    if game.board.at(square) is none { continue }
    start = if sliding is some(turn) { came_from(square, turn) } else { square }
    men.push(Chessman {
      piece: shown.at(start) else panic("a piece has come from an empty square"),
      at: center_of(start, area).mix(center_of(square, area), slide),
      size,
    })
  }

  men
}

// Where the piece that's now on a square stood before the last turn.
fn came_from(square: Square, turn: Turn) -> Square {
  if square == turn.move.to { return turn.move.from }
  rook = turn.move.castling_rook()
  if turn.before.is_castling(turn.move) and square == rook.to { rook.from } else { square }
}

fn center_of(square: Square, area: Area) -> Vec2 {
  area.center + vec2(F32(square.file) - 3.5, 3.5 - F32(square.rank)) * area.size / 8
}
