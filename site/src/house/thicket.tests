import shading { vec2 }
import ../landmarks { indoors, stargazer }
import ../rules/exchange { Exchange }

fn grown_for(ticks: Int, seed: Int, is_open: Bool = false) -> (Night, Thicket) {
  var tonight = Night(Exchange(pipework.routes, :upstairs, seed), pipework.brackets)
  var growth = Thicket(seed)
  for _ in 0..ticks {
    tonight.tick([], is_open)
    growth.grow(tonight)
  }

  (tonight, growth)
}

test "every rib lies on its own room's wall, and none behind a chessboard" {
  is_open = each(false, true)
  (tonight, growth) = grown_for(12_000, each(1, 2, 3), is_open)
  for k, bush in growth.bushes {
    expect tonight.spots[k].ferns.is_empty() == (bush.room == :vacant and not is_open)
    for fern in tonight.spots[k].ferns {
      for rib in 0..fern.ribs.size {
        place = bush.place_of(fern, rib)
        expect room_at(place) == bush.room and not rooms.boards.any(board => board.contains(place))
      }
    }
  }
}

test "the gaps between ribs are in proportion to the pauses between knocks" {
  (tonight, growth) = grown_for(400, 1)
  (fern, bush) = (tonight.spots[stargazer].ferns[0], growth.bushes[stargazer])
  paces = List.filled_by(14, k => {
    gap = (bush.place_of(fern, k + 1) - bush.place_of(fern, k)).length()
    gap / F32(fern.ribs[k + 1].grown_at - fern.ribs[k].grown_at)
  })

  expect paces[0] > 0.05 and paces.all(pace => pace.is_near(paces[0], 0.001))
  expect bush.stems[0].root == place_of(tonight.spots[stargazer].joint)
}

test "a warm circle melts just the ribs that it reaches, and each one's water starts at its stem" (
  x: u8,
  y: u8,
) {
  var (tonight, growth) = grown_for(600, 1)
  var water = Meltwater()
  center = indoors(x, y)
  growth.melt(Warmth { from: center, to: center, radius: 6 }, edit tonight, edit water, phase: 0)

  beads = water.runnels.flat_map(strip => strip.beads.map(bead => vec2(strip.x, bead.y)))
  for k, spot in tonight.spots {
    for fern in spot.ferns {
      for index, rib in fern.ribs {
        place = growth.bushes[k].place_of(fern, index)
        shoot = growth.bushes[k].stems[fern.message]
        points =
          shoot.rib_points(shoot.progress_of(fern, index), stem.growth_at(F32(600 - rib.grown_at)))
        is_inside = (points + [place]).any(point => (point - center).length() < 6)
        expect rib.melted_at == if is_inside { some(600) } else { none }
        if is_inside {
          expect beads.any(bead => (bead.x - place.x).abs() < 1 and (bead.y - place.y).abs() < 2.5)
        }
      }
    }
  }
}

test "a bush's revision goes up just when it has to be drawn again" {
  var (tonight, growth) = grown_for(0, 1)
  var water = Meltwater()
  for tick in 0..400 {
    (spots, bushes) = (tonight.spots, growth.bushes)
    tonight.tick([], is_stopcock_open: false)
    growth.grow(tonight)
    center = vec2(F32(tick % 160), 45)
    growth.melt(Warmth { from: center, to: center, radius: 6 }, edit tonight, edit water, phase: 0)
    for k, bush in growth.bushes {
      expect (bush.revision > bushes[k].revision) == (tonight.spots[k] != spots[k])
    }
  }

  grown = growth.bushes
  growth.clear()
  for k, bush in growth.bushes {
    expect bush.stems.is_empty() and bush.revision > grown[k].revision
  }
}

test "in night 14, every rib meets its stem inside its bracket's room" {
  (tonight, growth) = grown_for(30_000, 14)
  expect tonight.exchange.ending is not none
  for k, bush in growth.bushes {
    for fern in tonight.spots[k].ferns {
      for rib in 0..fern.ribs.size { expect room_at(bush.place_of(fern, rib)) == bush.room }
    }
  }
}

// Holding the pipe brings questions, ferns with ribs missing, and the longer ferns of repeats.
test "each stem stays in its bracket's room, out to the tips of its ribs" (
  seed: u16,
  holds: [Bool; 12],
  is_open: Bool,
) {
  var (tonight, growth) = grown_for(0, seed)
  for is_held in holds {
    for _ in 0..150 {
      tonight.tick(if is_held { [pipework.joint_at(104, 20)] } else { [] }, is_open)
      growth.grow(tonight)
    }
  }

  for k, bush in growth.bushes {
    for fern in tonight.spots[k].ferns {
      shoot = bush.stems[fern.message]
      var points = List.filled_by(51, step => shoot.point_at(F32(step) / 50))
      for rib in 0..fern.ribs.size { points += shoot.rib_points(shoot.progress_of(fern, rib)) }
      expect points.all(point => bush.room.area().contains(point))
    }
  }
}

test "of two ferns that lie on each other, the newer is picked, until its ribs have melted" {
  var (tonight, growth) = grown_for(700, 1)
  spot = tonight.spots[stargazer]
  shoot = growth.bushes[stargazer].stems[0]

  // Its first rib grows at the same place on a stem, whatever the move.
  growth.bushes[stargazer].stems[1] = shoot
  at = growth.bushes[stargazer].place_of(spot.ferns[0], 0)
  expect growth.fern_near(at, tonight, 0) == some((stargazer, 1))
  _ = tonight.melt(stargazer, 1, 0)
  expect growth.fern_near(at, tonight, 0) == some((stargazer, 0))
}
