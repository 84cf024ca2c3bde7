// The frost's record of the knocks at one spot on a pipe. It has no shapes, only counts and times.
import ../chess/board { Move }
import ./code
import ./exchange { Purpose }

// Which of its message's knocks it records, counting from 0, and the ticks at which that arrived
// and at which it was melted.
pub data Rib { knock: Int, grown_at: Int, melted_at: Int? = none }

// What one message has grown at one spot.
pub data Fern { message: Int, purpose: Purpose, ribs: List<Rib> = [] }

// Any two of its ribs whose knocks were next to each other are as far apart as the move's code
// says.
pub spec fn keeps_rhythm(fern: Fern, move: Move) -> Bool {
  every rib in fern.ribs {
    every next in fern.ribs {
      if 0 <= rib.knock < 14 and next.knock == rib.knock + 1 {
        next.grown_at - rib.grown_at == code.pause(move, rib.knock)
      }
    }
  }
}

// Each knock that has reached the spot is a rib of one of its ferns.
pub type Spot {
  pub readonly joint: Int,
  pub readonly ferns: List<Fern> = [],
  pub readonly knocks: Int = 0,
}
  claim @knocks == @ferns.sum(fern => fern.ribs.size)

pub fn Spot.new(joint: Int) -> Spot { Spot { joint } }

pub fn Spot.fern_of(self, message: Int) -> read Fern? {
  @ferns.first_where(fern => fern.message == message)
}

// The new rib goes on the tip of this message's fern, or else begins it. The older ferns stay as
// they were.
pub spec fn gains_rib(
  was: Spot,
  spot: Spot,
  message: Int,
  purpose: Purpose,
  knock: Int,
  now: Int,
) -> Bool {
  newest = spot.ferns.last() else return false
  tip = newest.ribs.last() else return false
  (elders, stalk) = (spot.ferns[..spot.ferns.size - 1], newest.ribs[..newest.ribs.size - 1])
  keeps_the_rest = if was.ferns.last() is some(begun) and begun.message == message {
    elders == was.ferns[..was.ferns.size - 1]
      and stalk == begun.ribs
      and newest.purpose == begun.purpose
  } else {
    elders == was.ferns and stalk.is_empty() and newest.purpose == purpose
  }

  spot.joint == was.joint
    and spot.knocks == was.knocks + 1
    and newest.message == message
    and tip.knock == knock
    and tip.grown_at == now
    and tip.melted_at is none
    and keeps_the_rest
}

pub fn Spot.hear(edit self, message: Int, purpose: Purpose, knock: Int, now: Int) {
  claim gains_rib(old self, self, message, purpose, knock, now)

  rib = Rib { knock, grown_at: now }
  @knocks += 1
  if @ferns.last()?.message == message {
    @ferns[@ferns.size - 1].ribs.push(rib)
  } else {
    @ferns.push(Fern { message, purpose, ribs: [rib] })
  }
}

// All that differs is one rib's `melted_at`, and that only if it was standing.
pub spec fn melts_rib(was: Spot, spot: Spot, fern: Int, rib: Int, now: Int) -> Bool {
  has_same_knocks(was, spot) and every f, grown in was.ferns {
    every r, standing in grown.ribs {
      melted_at = spot.ferns[f].ribs[r].melted_at
      if f == fern and r == rib and standing.melted_at is none {
        melted_at == now
      } else {
        melted_at == standing.melted_at
      }
    }
  }
}

// The two record the same knocks, whichever of their ribs have melted.
pub spec fn has_same_knocks(was: Spot, spot: Spot) -> Bool {
  spot.joint == was.joint
    and spot.knocks == was.knocks
    and spot.ferns.size == was.ferns.size
    and every f, fern in spot.ferns {
      fern.message == was.ferns[f].message
        and fern.purpose == was.ferns[f].purpose
        and fern.ribs.size == was.ferns[f].ribs.size
        and every r, rib in fern.ribs {
          rib.knock == was.ferns[f].ribs[r].knock and rib.grown_at == was.ferns[f].ribs[r].grown_at
        }
    }
}

// The water that its melted ribs have given: one drop each, or two for a repeated move's.
pub spec fn Spot.drops(self) -> Int {
  @ferns.sum(fern => {
    melted = fern.ribs.count(rib => rib.melted_at is not none)
    if fern.purpose == :repeat { 2 * melted } else { melted }
  })
}

// Returns false if the rib had melted already.
pub fn Spot.melt(edit self, fern: Int, rib: Int, now: Int) -> Bool {
  claim melts_rib(old self, self, fern, rib, now)
  claim result == ((old @ferns)[fern].ribs[rib].melted_at is none)
  claim @drops() == old @drops() + (if result { @ferns[fern].purpose.force } else { 0 })

  if @ferns[fern].ribs[rib].melted_at is not none { return false }
  @ferns[fern].ribs[rib].melted_at = now
  true
}
