import ./rooms { Room, room_at }

test "the pipes are two pieces with no loops, so a knock can't get round a hand" {
  expect pipes.links.size == pipes.joints.size - 2
}

test "every link is one short, straight length of pipe" {
  expect pipes.links.all(((a, b)) => (place_of(a) - place_of(b)).length() == 2)
}

test "both neighbors' knocks reach every joint but those of the sawn-off pipe" {
  route = routes[each(0, 1)]
  for joint, point in pipes.joints {
    is_sawn_off = point.x >= 128 and room_at(place_of(joint)) == :vacant
    expect (route.approaches[joint] is none) == is_sawn_off
  }
}

test "every room has a bracket" {
  expect Room.all.all(room => brackets.any(joint => room_at(place_of(joint)) == room))
}

test "a hand finds the nearest joint, if it's in reach" {
  expect joint_near(vec2(50.6, 43), 2) == joint_at(50, 42)
  expect joint_near(vec2(56, 50), 2) is none
}
