import random
import ./amateur { choose_move }
import ./helpers { board_of, move_of }

fn game_of(moves: Str) -> Game {
  var game = Game()
  for text in moves.words() {
    move = move_of(text)
    if not is_legal(game.board, move) { panic("{text} isn't legal") }
    game.play(move)
  }

  game
}

test "the fool's mate ends the game, and even an amateur finds it" (seed: u8) {
  var rng = random.new(seed)
  expect game_of("f2f3 e7e5 g2g4").ending() is none
  expect choose_move(game_of("f2f3 e7e5 g2g4").board, edit rng) == move_of("d8h4")
  expect game_of("f2f3 e7e5 g2g4 d8h4").ending() == :checkmate
}

test "a position that comes a third time is a draw" {
  expect game_of("g1f3 g8f6 f3g1 f6g8").ending() is none
  expect game_of("g1f3 g8f6 f3g1 f6g8 g1f3 g8f6 f3g1 f6g8").ending() == :repetition
}

test "Loyd's ten-move game is a stalemate" {
  moves = "e2e3 a7a5 d1h5 a8a6 h5a5 h7h5 h2h4 a6h6 a5c7 f7f6 "
    + "c7d7 e8f7 d7b7 d8d3 b7b8 d3h7 b8c8 f7g6 c8e6"
  expect game_of(moves).ending() == :stalemate
}

test "moves are written in long algebraic notation" {
  game = game_of("e2e4 d7d5 f1b5 c7c6 g1f3 c6b5 e1g1")
  written = game.turns.map(turn => turn.notation()).join(" ")
  expect written == "e2–e4 d7–d5 Bf1–b5+ c7–c6 Ng1–f3 c6×b5 O-O"
  promotion = Turn { before: board_of("8/P7/8/8/8/8/8/K5k1"), move: move_of("a7a8") }
  expect promotion.notation() == "a7–a8=Q"
}

test "two amateurs always have a move until the game ends" {
  var rng = random.new(each(0..12)), game = Game()
  while game.ending() is none {
    game.play(choose_move(game.board, edit rng) else panic("there's no move"))
  }

  expect 4 <= game.turns.size <= most_turns
}

test "most games have a winner" {
  var rng = random.new(1), won = 0
  for _ in 0..20 {
    var game = Game()
    while game.ending() is none {
      game.play(choose_move(game.board, edit rng) else panic("there's no move"))
    }

    if game.ending() is some(:checkmate | :resignation) { won += 1 }
    expect game.ending() != :resignation or game.turns.size >= 40
  }

  expect won >= 12
}

test "only a bare king, or one with a single bishop or knight, is too little to win with" {
  (second_rank, is_too_little) = each(
    ("8", true),
    ("B7", true),
    ("N7", true),
    ("P7", false),
    ("R7", false),
    ("Q7", false),
    ("BN6", false),
    ("BB6", false),
  )
  position = board_of("7k/8/8/8/8/8/{second_rank}/K7")
  expect lacks_mating_pieces(position, :white) == is_too_little
  expect lacks_mating_pieces(position, :black)
}

test "a pawn's jump only makes a position different if it can be taken en passant" {
  shuffle = "g1f3 g8f6 f3g1 f6g8 g1f3 g8f6 f3g1 f6g8"
  expect game_of("e2e4 e7e5 {shuffle}").ending() == :repetition
  expect game_of("e2e4 a7a6 e4e5 d7d5 {shuffle}").ending() is none
}

test "a position is different once a rook has lost the right to castle" {
  shuffle = "h1g1 h8g8 g1h1 g8h8"
  expect game_of("g1f3 g8f6 {shuffle} {shuffle}").ending() is none
  expect game_of("g1f3 g8f6 {shuffle} {shuffle} h1g1 h8g8").ending() == :repetition
}

test "a checkmate is marked # and a mere check +, after castling or a promotion too" {
  expect game_of("f2f3 e7e5 g2g4 d8h4").turns[3].notation() == "Qd8–h4#"
  (ranks, move, written) = each(
    ("4rkr1/4p1p1/8/8/8/8/8/R3K2R", "e1g1", "O-O#"),
    ("5k2/8/8/8/8/8/8/R3K2R", "e1g1", "O-O+"),
    ("2rkr3/2p1p3/8/8/8/8/8/R3K2R", "e1c1", "O-O-O#"),
    ("7k/1P4pp/8/8/8/8/8/R3K2R", "b7b8", "b7–b8=Q#"),
    ("7k/1P5p/8/8/8/8/8/R3K2R", "b7b8", "b7–b8=Q+"),
    ("k7/P7/1P6/8/8/8/8/R3K2R", "h1h7", "Rh1–h7"),  // a stalemate
  )
  expect Turn { before: board_of(ranks, "a1 h1"), move: move_of(move) }.notation() == written
}
