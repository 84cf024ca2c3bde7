import ./code
import ./helpers { short_routes }

// The first two spots are on either side of joint 5, and the third is on the stray pipe.
fn short_night() -> Night { Night(Exchange(short_routes(), :upstairs, 3), [2, 8, 11]) }

fn Night.run_message(edit self, held: [Int] = []) {
  @tick(held, is_stopcock_open: false)
  while not @exchange.signal.is_over() { @tick(held, is_stopcock_open: false) }
}

fn shapes(spot: Spot) -> List<(exchange.Purpose, Int)> {
  spot.ferns.map(fern => (fern.purpose, Int(fern.ribs.size)))
}

test "the whole game can be read back from the spacing of the ribs" {
  var night = short_night()
  while night.exchange.ending is none { night.run_message() }
  record =
    night.spots[each(0, 1)].ferns.map(fern => code.decode(fern.ribs.map(rib => rib.grown_at)))
  expect record == night.exchange.games[0].turns.map(turn => some(turn.move))
  expect night.spots[2].ferns.is_empty()
}

test "the first knock is struck on tick 31, and its ribs are a tick later for each link" {
  var night = short_night()
  night.run_message()
  expect night.spots[..2].map(spot => spot.ferns[0].ribs[0].grown_at) == [33, 39]
}

test "a muffled move grows only on the near side of the hand" {
  var night = short_night()
  night.run_message(held: [5])
  night.run_message()
  night.run_message()
  expect shapes(night.spots[0]) == [(:move, 15), (:question, 5), (:repeat, 15)]
  expect shapes(night.spots[1]) == [(:question, 5), (:repeat, 15)]
}

test "each question leaves its fern, however long the hand holds on" {
  var night = short_night()
  for _ in 0..201 { night.run_message(held: [5]) }
  expect night.spots[1].ferns.size == 200 and night.spots[1].knocks == 1000
}

test "a rib melts only once" {
  var night = short_night()
  night.run_message()
  expect night.melt(0, 0, 3)
  expect not night.melt(0, 0, 3)
}

test "each rib knows its knock, though the first never came" {
  var night = short_night()
  while night.spots[0].knocks == 0 { night.tick([], is_stopcock_open: false) }
  for _ in 0..3 { night.tick([5], is_stopcock_open: false) }
  night.run_message()
  expect night.spots[0].ferns[0].ribs.map(rib => rib.knock) == List.filled_by(15, k => k)
  expect night.spots[1].ferns[0].ribs.map(rib => rib.knock) == List.filled_by(14, k => k + 1)
}
