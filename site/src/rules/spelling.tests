import ../chess/board { Move }
import ../chess/helpers { move_of }
import ./frost { Rib }

type Fate = stands | melts | is_stopped

fn fern_of(move: Move, fates: [Fate]) -> Fern {
  var fern = Fern { message: 0, purpose: :move }
  for knock, beat in code.encode(move) {
    if fates[knock] == :is_stopped { continue }
    melted_at = if fates[knock] == :melts { some(999) } else { none }
    fern.ribs.push(Rib { knock, grown_at: 100 + beat, melted_at })
  }

  fern
}

// A fern's five signs, such as "c ? c 4 queen".
pub fn spelled(fern: Fern) -> Text {
  Group.all.map(group => Text(sign_of(fern, group) else "?")).join(" ")
}

const whole: [Fate; 15] = [:stands; 15]

test "g8 to f6 is read from its gaps" {
  fern = fern_of(move_of("g8f6"), whole)
  expect List.filled_by(14, knock => Text(gap_after(fern, knock)?.name else "?")).join(" ")
    == "short long long long long long long short long long short long short short"
  expect spelled(fern) == "g 8 f 6 queen"
}

test "a lost rib spoils its group, or both of those that share it" {
  (knock, signs) = each(
    (1, "? 2 c 4 queen"),
    (5, "c ? c 4 queen"),
    (7, "c ? ? 4 queen"),
    (10, "c 2 ? ? queen"),
    (15, "c 2 c 4 ?"),
  )
  var fates = whole
  fates[knock - 1] = each(Fate.melts, :is_stopped)
  expect spelled(fern_of(move_of("c2c4"), fates)) == signs
}

test "whichever ribs are lost, each sign is right or else unknown" (
  move: Move,
  losses: [(u8, Fate); 4],
) {
  var fates = whole
  for (knock, fate) in losses { fates[Int(knock) % 15] = fate }
  squares = move.from.name() + move.to.name()
  signs = List.filled_by(5, k => {
    is_whole = fates[3 * k..min(3 * k + 4, 15)].all(fate => fate == :stands)
    Text(if not is_whole { "?" } else if k < 4 { squares[k..k + 1] } else { move.promotion.name })
  })

  expect spelled(fern_of(move, fates)) == signs.join(" ")
}

test "a question spells nothing, though its first four ribs stand" {
  ribs = List.filled_by(5, knock => Rib { knock, grown_at: code.question[knock] })
  expect spelled(Fern { message: 0, purpose: :question, ribs }) == "? ? ? ? ?"
}
