import ../chess/helpers { move_of }

test "e2 to e4 has its own rhythm" {
  expect encode(move_of("e2e4")) == [0, 6, 12, 26, 40, 46, 52, 58, 64, 78, 92, 106, 112, 118, 124]
}

test "a move is read back whole, and not at all if a knock is lost" (move: Move, lost: u8) {
  var heard = encode(move).map(beat => beat + 100)
  expect decode(heard) == move
  heard.remove(Int(lost) % knocks_per_move)
  expect decode(heard) is none
}

expect decode(question) is none
