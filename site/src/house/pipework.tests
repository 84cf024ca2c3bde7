import ../landmarks { on_stopcock }
import ../rules/signal { Signal }
import ./rooms { Room, room_at }

test "the pipes are one piece with no loops, so a knock can't get round a hand" {
  expect pipes.links.size == pipes.joints.size - 1
}

test "every link is one short, straight length of pipe" {
  expect pipes.links.all(((a, b)) => (place_of(a) - place_of(b)).length() == 2)
}

test "both neighbors' knocks reach every joint, and the stopcock shuts off just the vacant flat" {
  route = routes[each(0, 1)]
  for joint, point in pipes.joints {
    is_shut_off = F32(point.x) > on_stopcock.x and room_at(place_of(joint)) == :vacant
    expect route.approaches[joint]?.is_past_stopcock == is_shut_off
  }
}

test "every room has a bracket" {
  expect Room.all.all(room => brackets.any(joint => room_at(place_of(joint)) == room))
}

test "holding any joint of the copper main stops a knock, and holding any other doesn't" {
  set_time_limit(2m)
  (route, far_end) = each((routes[0], routes[1].source), (routes[1], routes[0].source))
  is_open = each(false, true)
  for held in 0..pipes.joints.size {
    var knock = Signal(route, [0], far_end, 0)
    while not knock.is_over() { knock.advance([held], is_open) }
    expect knock.heard.is_empty() == main_joints.has(held)
  }
}

test "each player's pipe and board are in their own room" {
  for k, room in [Room.vera, :osip] {
    expect room_at(place_of(routes[k].source)) == room and room_at(rooms.boards[k].center) == room
  }
}
