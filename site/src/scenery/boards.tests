import ../chess/board { Board }
import ../landmarks { a1_squares }
import ../rules/helpers { short_routes }

// Whether the men are just the position's pieces, each in the middle of its square.
fn shows(men: [Chessman], a1: Vec2, position: Board) -> Bool {
  standing = squares.filter(square => position.at(square) is not none)
  men.size == standing.size and standing.all(square => {
    middle = a1 + vec2(F32(square.file), -F32(square.rank)) * 1.9
    men.any(man => position.at(square) == man.piece and (man.at - middle).length() < 0.01)
  })
}

// Plays a whole game, and expects each move to slide from one position to the next.
fn watch_game(owner: Neighbor, seed: Int) -> List<Turn> {
  a1 = a1_squares[if owner == :upstairs { 0 } else { 1 }]
  var talk = Exchange(short_routes(), :upstairs, seed)
  while talk.ending is none {
    before = talk.game_of(owner).board
    while not talk.reply() and talk.pending is none { talk.advance([], is_stopcock_open: false) }
    expect shows(men_on(talk, owner, 1), a1, before)
    while talk.pending is not none { talk.advance([], is_stopcock_open: false) }
    expect shows(men_on(talk, owner, 0), a1, before)
    expect shows(men_on(talk, owner, 1), a1, talk.game_of(owner).board)
  }

  talk.turns()
}

test "both boards follow a game with captures and castling" {
  turns = watch_game(each(Neighbor.upstairs, :downstairs), 7)
  expect turns.any(turn => turn.before.is_castling(turn.move))
}

test "and one in which a pawn is promoted, and another is taken en passant" {
  turns = watch_game(each(Neighbor.upstairs, :downstairs), 16)
  expect turns.any(turn => turn.before.is_promotion(turn.move))
  expect turns.any(turn => turn.before.skipped == turn.move.to and turn.notation().contains("×"))
}

test "in any game, each move slides from one position to the next" (owner: Neighbor, seed: u8) {
  set_time_limit(2m)
  _ = watch_game(owner, seed)
}
