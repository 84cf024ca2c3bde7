import shading { vec2 }
import ./chess/board { Board }
import ./chess/helpers { move_of }
import ./house/hand { Touch }
import ./landmarks { bathroom, beside_ferns, cellist, fools_night, vacant }
import ./rules/spelling { spelled }
import ./story

fn Reading.caption(self) -> Text { story.caption_of_pick(self) }

fn Reading.signs(self) -> Text {
  if @fern() is some(fern) { spelled(fern) } else { "no fern" }
}

fn Reading.click_fern(edit self, spot: Int, message: Int) {
  fern = @house.night.spots[spot].fern_of(message) else panic("there's no such fern")
  tip = fern.ribs.find_last_where(rib => rib.melted_at is none) else panic("it has all melted")
  @pick_at(@house.thicket.bushes[spot].place_of(fern, tip))
  expect @spot == spot and @message == message
}

fn after(moves: Str) -> Board {
  var position = Board()
  for move in moves.words() { position = position.after(move_of(move)) }
  position
}

test "reading opens on the last move that arrived, and steps back to the first" {
  var house = World(3)
  house.step(2)
  var open = Reading(house)
  expect pipework.place_of(house.night.spots[open.spot].joint) == vec2(98, 20)
  expect open.caption() == "2… Ng8–f6, knocked by Osip." and open.signs() == "g 8 f 6 queen"
  for _ in 0..3 { open.step_back() }
  expect open.caption() == "1. c2–c4, knocked by Vera." and open.earlier() is none
  expect open.game().board == after("c2c4")

  // The move that's on its way comes last, and the boards show the game as it stands.
  for _ in 0..4 { open.step_on() }
  expect open.caption() == "Vera's move 3, not heard whole." and open.later() is none
  expect open.game().board == after("c2c4 e7e6 g1f3 g8f6") and open.chosen_move() is none
}

// Night 3, once 3. d2–d4 has been repeated. A hand at (100, 20) stopped these knocks of its first
// try.
fn repeated_after_stopping(knocks: [Int]) -> World {
  var house = World(3)
  while house.night.exchange.turns().size < 5 {
    coming = house.night.exchange.signal.knock_at(pipework.joint_at(98, 20))
    is_stopped = house.night.message() == 4 and coming is some(knock) and knocks.has(knock + 1)
    hand: Touch? = if is_stopped { Touch { at: beside_ferns, is_pressed: true } } else { none }
    house.step(1.0 / 32.0, hand)
  }

  house
}

test "a repeat, its question and the try that lost its seventh knock are each read" {
  var open = Reading(repeated_after_stopping([7]))
  before = after("c2c4 e7e6 g1f3 g8f6")
  expect open.caption() == "3. d2–d4, repeated by Vera."
  expect open.game().board == before.after(move_of("d2d4"))
  open.step_back()
  expect open.caption() == "Osip's question about move 3." and open.game().board == before
  expect open.fern()?.ribs.size == 5
  open.step_back()
  expect open.caption() == "Vera's move 3, not heard whole." and open.game().board == before
  open.click_fern(cellist, 4)
  expect open.signs() == "d 2 d 4 queen"
  open.click_fern(bathroom, 4)
  expect open.signs() == "d ? ? 4 queen"
  expect open.fates() == List.filled_by(15, k => if k == 6 { Fate.lost } else { :standing })
  open.choose_move(4)
  expect open.caption() == "3. d2–d4, repeated by Vera." and open.spot == bathroom
}

test "a try that lost its first knock, or all of them, is read at the bathroom's bracket" {
  (count, signs) = each((1, "? 2 d 4 queen"), (15, "no fern"))
  var open = Reading(repeated_after_stopping(List.filled_by(count, k => k + 1)))
  open.click_fern(bathroom, 3)
  open.step_on()
  expect open.caption() == "Vera's move 3, not heard whole." and open.signs() == signs
}

// Night 3, with these ribs of the cellist's first fern melted by the finest of fingertips.
fn with_melted(ribs: [Int]) -> World {
  var house = World(3)
  for rib in ribs {
    at = house.thicket.bushes[cellist].place_of(house.night.spots[cellist].ferns[0], rib - 1)
    house.step(0, Touch { at, is_pressed: false, size: 0.01, stroke: rib })
  }

  house
}

test "a melted rib spoils its own fern's spelling, and no other's" {
  (rib, signs) = each((5, "c ? c 4 queen"), (10, "c 2 ? ? queen"))
  var open = Reading(with_melted([rib]))
  open.click_fern(cellist, 0)
  expect open.signs() == signs
  expect open.fates() == List.filled_by(15, k => if k + 1 == rib { Fate.melted } else { :standing })
  open.click_fern(bathroom, 0)
  expect open.signs() == "c 2 c 4 queen"
}

test "a fern that has all melted can't be clicked, but can be stepped to" {
  house = with_melted(List.filled_by(15, k => k + 1))
  var open = Reading(house)
  for rib in 0..15 {
    open.pick_at(house.thicket.bushes[cellist].place_of(house.night.spots[cellist].ferns[0], rib))
    expect open.message != 0
  }

  open.click_fern(cellist, 1)
  open.step_back()
  expect open.caption() == "1. c2–c4, knocked by Vera." and open.signs() == "? ? ? ? ?"

  // With no rib in reach, the pick stays.
  open.pick_at(vec2(136, 50))
  expect open.spot == cellist and open.message == 0
}

test "the next game begins with nothing picked, and nothing of the old one to pick" {
  var house = World(fools_night)
  old_rib = house.thicket.bushes[cellist].place_of(house.night.spots[cellist].ferns[0], 7)
  while house.night.exchange.ending is not none { house.step(0.1) }
  var open = Reading(house)
  open.pick_at(old_rib)
  expect open.message is none and open.earlier() is none and open.later() is none
  expect open.game().board == Board() and open.caption() == "No move has arrived yet."

  house.step(3)
  open = Reading(house)
  expect open.message is none and open.earlier() is none
  open.step_on()
  expect open.caption() == "Osip's move 1, not heard whole." and open.game().board == Board()
}

test "castling is spelled as the king's move, and a promotion by its piece" {
  set_time_limit(2m)
  (seed, turn, words, signs) = each(
    (3, 9, "5… O-O, knocked by Osip.", "e 8 g 8 queen"),
    (8, 63, "32… c2–c1=Q+, knocked by Osip.", "c 2 c 1 queen"),
  )
  var house = World(seed)
  while house.night.exchange.ending is none { house.step(1) }
  var open = Reading(house)
  open.choose_move(turn)
  expect open.caption() == words and open.signs() == signs and open.chosen_move() == turn
}

test "no knock of an untouched message is said never to have come, at any tick" {
  var house = World(3)
  while house.night.message() == 4 {
    var open = Reading(house)
    open.step_on()
    if open.message == 4 and open.fern() is some(fern) {
      expect open.fates()
        == List.filled_by(15, k => if k < fern.ribs.size { Fate.standing } else { :awaited })
    }

    house.step(1.0 / 32.0)
  }
}

test "the vacant flat keeps a try that was stopped beyond it, the question and the repeat" {
  var house = World(3)
  while house.night.message() < 5 { house.step(0.1) }
  house.turn_stopcock()
  while house.night.message() < 6 { house.step(0.1) }
  while story.caption(house) != "Osip waits, and listens. Your hand muffles the pipe." {
    house.step(0.1, Touch { at: vec2(100, 42), is_pressed: true })
  }

  while house.night.exchange.turns().size < 7 { house.step(0.1) }
  var open = Reading(house)
  open.click_fern(vacant, 6)
  expect open.caption() == "Vera's move 4, not heard whole." and open.signs() == "b 1 d 2 queen"
  open.step_on()
  expect open.fern()?.purpose == :question and open.fates() == List.filled(5, Fate.standing)
  open.step_on()
  expect open.fern()?.purpose == :repeat and open.signs() == "b 1 d 2 queen"
}

test "a stopcock that's shut for one knock spoils that group of the vacant flat's fern" {
  var house = World(3)
  while house.night.exchange.turns().size < 5 {
    is_seventh = house.night.exchange.signal.knock_at(pipework.stopcock) == 6
    if house.is_stopcock_open == is_seventh { house.turn_stopcock() }
    house.step(1.0 / 32.0)
  }

  var open = Reading(house)
  open.click_fern(vacant, 4)
  expect open.caption() == "3. d2–d4, knocked by Vera." and open.signs() == "d ? ? 4 queen"
  expect open.fates() == List.filled_by(15, k => if k == 6 { Fate.lost } else { :standing })
}
