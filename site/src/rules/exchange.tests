import ./helpers { short_routes }

// Runs one message, with the pipe held until the tick `release`, and begins the next.
fn Exchange.finish_message(edit self, release: Int = -999) {
  while not @signal.is_over() {
    @advance(if @signal.clock < release { [5] } else { [] }, is_stopcock_open: false)
  }

  _ = @reply()
}

fn Exchange.summary(self) -> (Neighbor, Purpose, Int) {
  (@knocker(), @purpose, @games[1].turns.size)
}

test "the neighbors take turns, each from their own end of the pipe" {
  var talk = Exchange(short_routes(), :upstairs, 1)
  expect talk.summary() == (:upstairs, :move, 0)
  expect (talk.signal.route.source, talk.signal.listener) == (0, 10)
  talk.finish_message()
  expect talk.summary() == (:downstairs, :move, 1)
  expect (talk.signal.route.source, talk.signal.listener) == (10, 0)
}

test "a move that loses one knock, or all of them, is asked for and repeated" {
  var talk = Exchange(short_routes(), :upstairs, 1)
  meant = talk.pending
  talk.finish_message(release: each(7, 999))
  expect talk.summary() == (:downstairs, :question, 0) and talk.signal.route.source == 10
  talk.finish_message()
  expect talk.summary() == (:upstairs, :repeat, 0) and talk.signal.route.source == 0
  talk.finish_message()
  expect talk.summary() == (:downstairs, :move, 1)
  expect talk.game_of(:downstairs).turns[0].move == meant
}

test "a question that's muffled is asked again" {
  var talk = Exchange(short_routes(), :upstairs, 1)
  for _ in 0..3 { talk.finish_message(release: 999) }
  expect talk.summary() == (:downstairs, :question, 0)
}

test "one knock of a question is enough to bring the move again" {
  var talk = Exchange(short_routes(), :upstairs, 1)
  talk.finish_message(release: 999)
  while not talk.signal.is_over() {
    talk.advance(if talk.signal.clock < 47 { [5] } else { [] }, is_stopcock_open: false)
  }

  expect talk.purpose == :question and talk.signal.heard.size == 1
  expect talk.reply()
  expect talk.summary() == (:upstairs, :repeat, 0)
}

test "after any meddling, the game is played to its end" (releases: [u8; 6], seed: u8) {
  var talk = Exchange(short_routes(), :downstairs, seed)
  for release in releases { talk.finish_message(release: Int(release) - 50) }
  for _ in 0..game.most_turns + 2 { talk.finish_message() }
  expect talk.ending is not none and talk.games[0] == talk.games[1]
}
