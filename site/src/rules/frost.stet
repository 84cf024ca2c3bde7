// The frost's record of the knocks at one spot on a pipe. It has no shapes, only counts and times.
import ./exchange { Purpose }

// This is far more than a game has moves. It's only reached if the pipes are held for a long time,
// and then a spot's oldest fern fades away to make room.
pub const most_ferns = 128

// The ticks at which its knock arrived, and at which it was melted.
pub data Rib { grown_at: Int, melted_at: Int? = none }

// What one message has grown at one spot.
pub data Fern { message: Int, purpose: Purpose, ribs: List<Rib> = [] }

// Each knock that has reached the spot is a rib of one of its ferns, unless that fern has faded.
pub type Spot {
  pub readonly joint: Int,
  pub readonly ferns: List<Fern> = [],
  pub readonly knocks: Int = 0,
  faded_ribs: Int = 0,
}
  claim @knocks == @ferns.sum(fern => fern.ribs.size) + @faded_ribs
  claim @ferns.size <= most_ferns
  claim @faded_ribs == 0 or @ferns.size == most_ferns

pub fn Spot.new(joint: Int) -> Spot { Spot { joint } }

pub fn Spot.hear(edit self, message: Int, purpose: Purpose, now: Int) {
  claim @joint == old @joint and @knocks == old @knocks + 1

  // The new rib goes on the tip of this message's fern, or else begins it.
  claim if (old @ferns).last() is some(fern) and fern.message == message {
    @ferns.last()?.ribs == fern.ribs + [Rib { grown_at: now }]
  } else {
    @ferns.last() == Fern { message, purpose, ribs: [Rib { grown_at: now }] }
  }

  rib = Rib { grown_at: now }
  @knocks += 1
  if @ferns.last()?.message == message {
    @ferns[@ferns.size - 1].ribs.push(rib)
    return
  }

  if @ferns.size == most_ferns { @faded_ribs += @ferns.remove(0).ribs.size }
  @ferns.push(Fern { message, purpose, ribs: [rib] })
}

// Returns false if the rib had melted already.
pub fn Spot.melt(edit self, fern: Int, rib: Int, now: Int) -> Bool {
  claim @joint == old @joint and @knocks == old @knocks

  if @ferns[fern].ribs[rib].melted_at is not none { return false }
  @ferns[fern].ribs[rib].melted_at = now
  true
}
