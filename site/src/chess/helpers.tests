import ./board { Board, Kind, Move, Piece, Side, Square }

pub fn square(name: Str) -> Square {
  Square { file: Int(name[0] - 'a'), rank: Int(name[1] - '1') }
}

// Reads a move such as "e2e4".
pub fn move_of(text: Str) -> Move { Move { from: square(text[..2]), to: square(text[2..]) } }

// Reads the pieces in Forsyth's notation. White is to move.
pub fn board_of(ranks: Str, castling_rooks: Str = "") -> Board {
  var position = Board { pieces: [none; 64] }, file = 0, rank = 7
  for name in castling_rooks.words() { position.castling_rooks.push(square(name)) }
  for letter in ranks.bytes {
    if "PNBRQKpnbrqk".bytes.find(letter) is some(k) {
      position.put(Square { file, rank }, Piece { side: Side.all[k / 6], kind: Kind.all[k % 6] })
      file += 1
    } else if letter == '/' {
      (file, rank) = (0, rank - 1)
    } else {
      file += Int(letter - '0')
    }
  }

  position
}
