import ../rules/exchange { Exchange }

fn grown_for(ticks: Int, seed: Int) -> (Night, Thicket) {
  var tonight = Night(Exchange(pipework.routes, :upstairs, seed), pipework.brackets)
  var growth = Thicket(seed)
  for _ in 0..ticks {
    tonight.tick(none)
    growth.grow(tonight)
  }

  (tonight, growth)
}

test "every rib lies on its own room's wall, and none behind a chessboard" {
  (tonight, growth) = grown_for(12_000, each(1, 2, 3))
  for k, bush in growth.bushes {
    expect tonight.spots[k].ferns.is_empty() == (bush.room == :vacant)
    for fern in tonight.spots[k].ferns {
      for rib in 0..fern.ribs.size {
        place = bush.place_of(fern, rib)
        expect room_at(place) == bush.room and not rooms.boards.any(board => board.contains(place))
      }
    }
  }
}

test "the gaps between ribs are in proportion to the pauses between knocks" {
  (tonight, growth) = grown_for(400, 1)
  (fern, bush) = (tonight.spots[3].ferns[0], growth.bushes[3])
  paces = List.filled_by(14, k => {
    gap = (bush.place_of(fern, k + 1) - bush.place_of(fern, k)).length()
    gap / F32(fern.ribs[k + 1].grown_at - fern.ribs[k].grown_at)
  })

  expect paces[0] > 0.05 and paces.all(pace => pace.is_near(paces[0], 0.001))
  expect bush.stems[0].root == place_of(tonight.spots[3].joint)
}
