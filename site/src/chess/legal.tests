import ./helpers { board_of, move_of }

// Chess programmers call this count "perft". The expected numbers are the published ones.
fn count_lines(position: Board, depth: Int) -> Int {
  moves = legal_moves(position)
  if depth == 1 {
    moves.size
  } else {
    moves.sum(move => count_lines(position.after(move), depth - 1))
  }
}

test "the opening position has the known number of lines" { expect count_lines(Board(), 3) == 8902 }

test "so has one that's full of castling and pins" {
  position = board_of("r3k2r/p1ppqpb1/bn2pnp1/3PN3/1p2P3/2N2Q1p/PPPBBPPP/R3K2R", "a1 h1 a8 h8")
  expect count_lines(position, 3) == 97_862
}

test "so has an ending where taking en passant can expose the king" {
  expect count_lines(board_of("8/2p5/3p4/KP5r/1R3p1k/8/4P1P1/8"), 4) == 43_238
}

test "so has one that's full of promotions" {
  position = board_of("r3k2r/Pppp1ppp/1b3nbN/nP6/BBP1P3/q4N2/Pp1P2PP/R2Q1RK1", "a8 h8")
  expect count_lines(position, 3) == 9467
}

test "a king can't castle with the other side's rook" {
  expect not is_legal(board_of("r1n1K3/8/8/8/8/8/8/k7", "a8 h8"), move_of("e8g8"))
}
