import ../chess/board { Board }
import ./exchange { Exchange }
import ./helpers { short_routes }

// What a visitor who watched every tick would have written down about one message.
data Watched { board: Board, has_grown: Bool = false, delivered: Int? = none }

// The hand is on Vera's own joint, on one between the two spots, on Osip's own, or on none.
test "looking back agrees with what was seen at the time, however the pipe was held" (
  holds: [(u8, u8); 30],
  seed: u8,
) {
  var tonight = Night(Exchange(short_routes(), :upstairs, seed), [2, 8, 11])
  var seen: List<Watched> = [Watched { board: Board() }]
  for (place, ticks) in holds {
    held: List<Int> = if place % 6 < 3 { [Int(place % 6) * 5] } else { [] }
    for _ in 0..ticks {
      turns = tonight.exchange.turns().size
      tonight.tick(held, is_stopcock_open: false)
      board = tonight.exchange.game_of(:downstairs).board
      if tonight.message() == seen.size { seen.push(Watched { board }) }
      edit latest = seen[tonight.message()]
      latest.board = board
      if [2, 8].any(joint => tonight.exchange.signal.is_ringing(joint)) { latest.has_grown = true }
      if tonight.exchange.turns().size > turns { latest.delivered = turns }
    }
  }

  for message, watched in seen {
    expect game_after(tonight, message).board == watched.board
    expect has_delivered(tonight, message) == (watched.delivered is not none)
    if watched.delivered is some(turn) { expect delivery_of(tonight, turn) == message }
    expect earlier(tonight, message) == seen[..message].find_last_where(other => other.has_grown)
    expect later(tonight, message)
      == seen[message + 1..].find_where(other => other.has_grown).map(k => message + 1 + k)
  }
}

test "a try that was stopped at the knocker's own joint is stepped over" {
  var tonight = Night(Exchange(short_routes(), :upstairs, 3), [2, 8, 11])
  while tonight.message() < 4 {
    tonight.tick(if tonight.message() == 1 { [10] } else { [] }, is_stopcock_open: false)
  }

  expect later(tonight, 0) == 2 and earlier(tonight, 2) == 0
  expect earlier(tonight, 0) is none and later(tonight, 3) is none
}
