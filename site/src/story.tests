import shading { vec2 }
import ./house/hand { Touch }
import ./landmarks { fools_night, on_main_pipe, on_stopcock }
import ./rules/exchange { Neighbor }
import ./rules/helpers { short_routes }

fn played(white: Neighbor, seed: Int, turns: Int = 999) -> Exchange {
  var talk = Exchange(short_routes(), white, seed)
  while talk.ending is none and talk.turns().size < turns {
    _ = talk.reply()
    talk.advance([], is_stopcock_open: false)
  }

  talk
}

// The comments give the pieces that are left, in pawns, or the last move.
test "the caption names the right player, whichever of them has White" {
  (white, has_white, has_black) =
    each((Neighbor.upstairs, "Vera", "Osip"), (Neighbor.downstairs, "Osip", "Vera"))
  endings: List<(Int, Text)> = [
    (0, "{has_white} resigns."),                             // 14 against 29
    (2, "{has_black} resigns."),                             // 17 against 6
    (4, "Checkmate, and {has_white} wins."),                 // 9. Qf7
    (7, "Checkmate, and {has_black} wins."),                 // 12… Rd1
    (5, "Their fingers are numb, so they call it a draw."),  // 14 against 7
    (1411, "It's a stalemate."),
    (3307, "They've been here twice before, so it's a draw."),
    (1020, "There's too little left to win with, so it's a draw."),
  ]

  for (seed, words) in endings {
    talk = played(white, seed)
    ending = talk.ending else panic("the game isn't over")
    expect outcome(ending, talk) == words
  }
}

test "the score sheet keeps the last three moves, with their numbers" {
  expect score(played(:upstairs, 1, turns: 0)) == ""
  expect score(played(:upstairs, 1, turns: 6)) == "1. d2–d4 d7–d6 2. Bc1–e3 e7–e5 3. d4×e5 d6×e5"
  expect score(played(:upstairs, 1, turns: 7)) == "2. Bc1–e3 e7–e5 3. d4×e5 d6×e5 4. Qd1×d8+"
}

test "the captions follow a move that's muffled, asked for and repeated" {
  var house = World(1), told = List<Text>()
  while house.night.message() < 8 {
    grip: Touch? = if house.night.message() == 4 {
      Touch { at: on_main_pipe, is_pressed: true }
    } else {
      none
    }

    house.step(0.1, grip)
    if told.last() != caption(house) { told.push(caption(house)) }
  }

  expect told == [
    "Vera knocks a move. Your hand muffles the pipe.",
    "Osip waits, and listens. Your hand muffles the pipe.",
    "Osip waits, and listens.",
    "Osip knocks a puzzled question.",
    "Vera knocks the move again, twice as hard.",
    "Osip has heard it all: d4×e5.",
    "Osip is thinking.",
    "Osip knocks a move.",
    "Vera has heard it all: d6×e5.",
    "Vera is thinking.",
  ]
}

test "a hand on a side pipe isn't said to muffle the game" {
  var house = World(1)
  house.step(0.1, Touch { at: vec2(144, 28), is_pressed: true })
  expect caption(house)
    == "Vera knocks a move. You're holding a side pipe, and the game goes by the copper one."
}

test "a hand within four units of the stopcock is told how it stands, in place of the side pipe" {
  var house = World(3)
  is_pressed = each(false, true)
  for state in ["shut", "open"] {
    for offset in [vec2(0, 0), vec2(-4, 0), vec2(4, 0), vec2(0, 4)] {
      house.step(0, Touch { at: on_stopcock + offset, is_pressed })
      expect caption(house) == "Vera knocks a move. The vacant flat's stopcock is {state}."
    }

    house.turn_stopcock()
  }

  house.step(0, Touch { at: on_stopcock + vec2(0, 4.1), is_pressed })
  expect caption(house) == "Vera knocks a move."
  house.step(0, Touch { at: on_stopcock - vec2(4.1, 0), is_pressed: true })
  expect caption(house)
    == "Vera knocks a move. You're holding a side pipe, and the game goes by the copper one."
}

test "the stopcock isn't mentioned once the game is over" {
  var house = World(fools_night)
  house.step(0, Touch { at: on_stopcock, is_pressed: false })
  expect caption(house) == "Checkmate, and Osip wins."
}

test "the boiler is only mentioned once it has caught" {
  var house = World(fools_night)
  for _ in 0..7 { house.step(1) }
  expect caption(house) == "Checkmate, and Osip wins."
  for _ in 0..2 { house.step(1) }
  expect caption(house) == "Checkmate, and Osip wins. The boiler catches, but it won't last."
}

test "each message is described by what became of it, whichever player has White" {
  (white, first, second) =
    each((Neighbor.upstairs, "Vera", "Osip"), (Neighbor.downstairs, "Osip", "Vera"))
  var tonight = Night(Exchange(short_routes(), white, 1), [])
  while tonight.message() < 7 {
    tonight.tick(if tonight.message() is 1 | 3 { [5] } else { [] }, is_stopcock_open: false)
  }

  expect List.filled_by(8, message => describe(tonight, message)) == [
    "1. d2–d4, knocked by {first}.",
    "{second}'s move 1, not heard whole.",
    "{first}'s question about move 1.",
    "{second}'s move 1, not heard whole.",
    "{first}'s question about move 1.",
    "1… d7–d6, repeated by {second}.",
    "2. Bc1–e3, knocked by {first}.",
    "{second}'s move 2, not heard whole.",
  ]
}

test "trouble with the GPU comes before the pick in the caption, and the pick before the news" {
  (opened, lost) = (some(Reading(World(3))), "The picture is lost for now. The night will wait.")
  expect choose_caption(:sought, none, "") == ""
  expect choose_caption(:missing, none, "") == "This page needs WebGPU."
  expect choose_caption(:working(1), none, "Vera is thinking.") == "Vera is thinking."
  expect choose_caption(:working(2), opened, "Vera is thinking.") == "2… Ng8–f6, knocked by Osip."
  expect choose_caption(each(GpuState.lost, :replaced(2)), each(opened, none), "News.") == lost
}
