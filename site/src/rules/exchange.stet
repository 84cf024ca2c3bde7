// The two neighbors' game, and who knocks what next. Each has a board of their own. The mover's
// follows the move that was meant, and the listener's follows the knocks that were heard.
import random { Rng }
import ../chess/amateur { choose_move }
import ../chess/board { Move, Side }
import ../chess/game { Ending, Game, Turn }
import ../chess/legal { is_legal }
import ./code { ticks_per_second }
import ./plumbing { Route }
import ./signal { Signal }

pub table Neighbor | first_name: Str {
  upstairs         | "Vera"
  downstairs       | "Osip"
}

// A move that has to be repeated is knocked twice as hard.
pub table Purpose | force: Int {
  move            | 1
  question        | 1
  repeat          | 2
}

pub fn Neighbor.other(self) -> Neighbor {
  claim result != self

  if self == :upstairs { :downstairs } else { :upstairs }
}

// `routes` and `games` have an item for each Neighbor. `pending` is the mover's move until it
// arrives.
pub type Exchange {
  pub readonly routes: [Route; 2],
  pub readonly games: [Game; 2],
  pub readonly white: Neighbor,
  pub readonly mover: Neighbor,
  pub readonly pending: Move?,
  pub readonly purpose: Purpose,
  pub readonly signal: Signal,
  pub readonly ending: Ending? = none,
  rng: Rng,
}
  // Both boards show the same game.
  claim identical(@games[0], @games[1])
  // Each message goes from the knocker's chair to the other player's.
  claim identical(@signal.route, @routes[Int(knocker_of(@mover, @purpose))])
  claim @signal.listener == @routes[Int(knocker_of(@mover, @purpose).other())].source
  claim if @pending is some(move) { is_legal(@games[0].board, move) }
  claim if @pending is some(move) and @purpose != :question { @signal.beats == code.encode(move) }
  claim if @purpose == :question { @pending is not none and @signal.beats == code.question }
  // A move is pending for just as long as some of it hasn't been heard.
  claim @purpose == :question or (@pending is none) == @signal.is_heard_whole()
  // It's the turn of the mover's own color until the move arrives, and then it's the listener's.
  claim (@games[0].board.turn == color_of(@mover, @white)) == (@pending is not none)
  // The knocking ends just when the game does, and for the game's own reason.
  claim @ending == @games[0].ending()
  claim @ending is none or @pending is none

spec fn color_of(player: Neighbor, white: Neighbor) -> Side {
  if player == white { :white } else { :black }
}

pub fn Exchange.new(routes: [Route; 2], white: Neighbor, seed: Int) -> Exchange {
  claim identical(result.routes, routes) and result.white == white and result.turns().is_empty()

  var rng = random.new(seed)
  fresh = Game()
  move = choose_move(fresh.board, edit rng) else panic("White has no opening move")
  Exchange {
    routes,
    games: [fresh, fresh],
    white,
    mover: white,
    pending: move,
    purpose: :move,
    signal: signal_from(white, routes, code.encode(move), ticks_per_second),
    rng,
  }
}

fn signal_from(knocker: Neighbor, routes: [Route; 2], beats: code.Beats, wait: Size) -> Signal {
  Signal(routes[Int(knocker)], beats, routes[Int(knocker.other())].source, wait)
}

pub fn Exchange.game_of(self, neighbor: Neighbor) -> read Game { @games[Int(neighbor)] }

pub fn Exchange.turns(self) -> [Turn] { @games[0].turns }

pub fn Exchange.knocker(self) -> Neighbor { knocker_of(@mover, @purpose) }

fn knocker_of(mover: Neighbor, purpose: Purpose) -> Neighbor {
  claim (result == mover) == (purpose != :question)

  if purpose == :question { mover.other() } else { mover }
}

// The same message goes on for a tick. A piece moves when the last knock of its whole message
// arrives, and at no other time.
pub spec fn carries_on(was: Exchange, talk: Exchange, held: [Int], is_stopcock_open: Bool) -> Bool {
  do_boards_follow = if was.pending is some(move)
      and talk.purpose != :question
      and talk.signal.is_heard_whole() {
    talk.pending is none
      and talk.games[0].turns == was.games[0].turns + [Turn { before: was.games[0].board, move }]
  } else {
    identical(talk.games, was.games) and talk.pending == was.pending
  }

  signal.moves_on(was.signal, talk.signal, held, is_stopcock_open)
    and do_boards_follow
    and talk.mover == was.mover
    and talk.purpose == was.purpose
    and keeps_seats(was, talk)
}

spec fn keeps_seats(was: Exchange, talk: Exchange) -> Bool {
  identical(talk.routes, was.routes) and talk.white == was.white
}

// Carries the knocks on by one tick, while a hand is closed around the joints `held`.
pub fn Exchange.advance(edit self, held: [Int], is_stopcock_open: Bool) {
  claim carries_on(old self, self, held, is_stopcock_open)

  @signal.advance(held, is_stopcock_open)
  meant = @pending else return
  if @purpose == :question { return }
  understood = code.decode(@signal.heard) else return
  proof code.reads_back(meant, @signal.heard, signal.delay(@signal.route, @signal.listener))

  // Fifteen knocks were heard, so none was lost, and their rhythm is the one that was knocked.
  prove understood == meant

  @games[0].play(if @mover == :upstairs { meant } else { understood })
  @games[1].play(if @mover == :downstairs { meant } else { understood })
  @pending = none
  @ending = @games[0].ending()
}

// A move that arrived is answered by the other player's, and one that didn't by a question. Any one
// knock of a question brings the move again, and a question that's wholly lost is asked again. A
// muffled move is never dropped or swapped for another, and neither board changes.
pub spec fn answers(was: Exchange, talk: Exchange) -> Bool {
  is_asked = was.purpose == :question and was.signal.heard.size >= 1
  is_right_message = if was.pending is none {
    talk.mover != was.mover and talk.pending is not none and talk.purpose == :move
  } else {
    talk.mover == was.mover
      and talk.pending == was.pending
      and talk.purpose == if is_asked { Purpose.repeat } else { :question }
  }

  is_yet_to_start =
    talk.signal.clock < 0 and talk.signal.heard.is_empty() and signal.is_intact(talk.signal)
  is_right_message
    and is_yet_to_start
    and identical(talk.games, was.games)
    and keeps_seats(was, talk)
}

// Nobody knocks until the pipes are quiet. Returns whether a new message has begun.
pub fn Exchange.reply(edit self) -> Bool {
  // A message is left alone while its knocks are on their way, and is answered as soon as they're
  // gone, unless the game is over.
  claim result == (signal.has_died_away(old @signal) and old @ending is none)
  claim result or identical(self, old self)
  claim if result { answers(old self, self) and @signal.clock < -1 }

  if not @signal.is_over() or @ending is not none { return false }
  match @pending {
    none => @send_new_move()
    some(move) if @purpose == :question and not @signal.heard.is_empty() => @send_again(move)
    some(_) => @ask()
  }

  true
}

fn Exchange.send_new_move(edit self) {
  proved require @pending is none and @ending is none

  mover = @mover.other()
  move = choose_move(@games[Int(mover)].board, edit @rng)
    else panic("the game isn't over, but has no move")
  thinking_time = @rng.between(ticks_per_second / 2, 2 * ticks_per_second)
  @signal = signal_from(mover, @routes, code.encode(move), thinking_time)
  (@mover, @pending, @purpose) = (mover, move, :move)
}

fn Exchange.send_again(edit self, move: Move) {
  proved require @pending == move

  @signal = signal_from(@mover, @routes, code.encode(move), ticks_per_second)
  @purpose = :repeat
}

fn Exchange.ask(edit self) {
  proved require @pending is not none

  @signal = signal_from(@mover.other(), @routes, code.question, 2 * ticks_per_second)
  @purpose = :question
}
