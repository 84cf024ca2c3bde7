// What sets the pick apart while Read is on.
import shading { vec2 }
import ../draw/sketch { Sketch }
import ../house/pipework { place_of }
import ../house/rooms { indoors }
import ../reading { Reading }

const gold = 0xffc050

// Dims the people, the rime and the icicles, so that a fern can glow in front of them.
pub fn add_dusk(edit pen: Sketch) {
  half = indoors.size / 2
  pen.move_to(indoors.center)
  pen.box(-half.x, -half.y, half.x, half.y, 0x080c1c)
  pen.shine(1, opacity: 0.6)
}

// Rings the picked bracket and its fern. A dot stands for each rib that has melted.
pub fn add_pick(edit pen: Sketch, shown: Reading) {
  if shown.message is none { return }
  pen.move_to(place_of(pipework.brackets[shown.spot]))
  pen.ring(vec2(0, 0), 1.1, 0.45, gold)
  pen.shine(2)

  fern = shown.fern() else return
  bush = shown.house.thicket.bushes[shown.spot]
  for k, rib in fern.ribs {
    if rib.melted_at is none { continue }
    pen.move_to(bush.place_of(fern, k))
    pen.dot(vec2(0, 0), 0.18, gold)
    pen.shine(0.6)
  }

  (root, tip) = (bush.stems[fern.message].root, bush.place_of(fern, fern.ribs.size - 1))
  pen.move_to((root + tip) / 2)
  pen.ring(vec2(0, 0), (tip - root).length() / 2 + 2, 0.2, gold)
  pen.shine(1.2)
}
