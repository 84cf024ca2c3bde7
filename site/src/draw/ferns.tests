import ../house/hand { Touch }
import ../world { World }

test "there's a feather for each knock that reached a spot, and a repeat's are twice as thick" {
  var house = World(1)
  while house.night.exchange.purpose != :question {
    house.step(0.1, Touch { at: vec2(68, 35), is_pressed: true, size: 0 })
  }

  while house.night.message < 7 { house.step(0.1) }

  // Vera's room is on the near side of the hand, and the sleeper's is on the far side.
  for (k, room, plain_ribs) in [(0, "vera", 5 * 15 + 5), (4, "sleeper", 4 * 15 + 5)] {
    feathers = feathers_of(house.thicket.bushes[k], house.night.spots[k], house.night.now)
    expect house.thicket.bushes[k].room.name == room and feathers.size == plain_ribs + 15
    expect feathers[..plain_ribs].all(feather => feather.thickness == 1)
    expect feathers[plain_ribs..].all(feather => feather.thickness == 2)
  }
}
