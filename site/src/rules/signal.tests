import ./plumbing { Plumbing, Point }

// A pipe along the top, with a branch down from its middle, and a stray piece beyond a gap.
fn tee() -> Plumbing {
  var pipes = Plumbing {}
  pipes.lay([(20, 0), (0, 0)])
  pipes.lay([(10, 0), (10, 6)])
  pipes.lay([(22, 0), (30, 0)])
  pipes
}

// Knocks from the left end, and returns what's heard. The hand lets go at the tick `release`.
fn heard_at(ear: Point, hand: Point? = none, release: Int = 999) -> List<Int> {
  pipes = tee()
  route = Route(pipes, pipes.joint_at(Point { x: 0, y: 0 }))
  var signal = Signal(route, [0, 6, 20], pipes.joint_at(ear), 3)
  while not signal.is_over() {
    signal.advance(
      if signal.clock < release and hand is some(at) { [pipes.joint_at(at)] } else { [] },
      is_stopcock_open: false,
    )
  }

  signal.heard
}

const far_end = Point { x: 20, y: 0 }
const branch_end = Point { x: 10, y: 6 }

test "knocks keep their rhythm along every branch" {
  expect heard_at(far_end) == [10, 16, 30]
  expect heard_at(branch_end) == [8, 14, 28]
}

test "no knock crosses a gap" { expect heard_at(Point { x: 22, y: 0 }).is_empty() }

test "a hand muffles only what lies beyond it" {
  on_branch = Point { x: 10, y: 2 }
  expect heard_at(branch_end, hand: on_branch).is_empty()
  expect heard_at(far_end, hand: on_branch) == [10, 16, 30]
}

test "a hand that lets go muffles only the knocks that came meanwhile" {
  expect heard_at(far_end, hand: Point { x: 4, y: 0 }, release: 5) == [16, 30]
}

test "a path runs back to the source, if there is one" {
  route = Route(tee(), 10)
  expect route.path_from(12) == [12, 11, 5, 6, 7, 8, 9, 10]
  expect route.path_from(15).is_empty()
}

test "a path between two joints turns at their fork" {
  route = Route(tee(), 10)
  expect route.path_between(12, 3) == [12, 11, 5, 4, 3]
  expect route.path_between(8, 6) == [8, 7, 6] and route.path_between(6, 6) == [6]
  expect route.path_between(12, 15).is_empty()
}

// The same three knocks pass a stopcock on the branch at the ticks 6, 12 and 26, if it's open at
// the tick after.
fn heard_with_stopcock(ear: Point, is_open: fn(Int) -> Bool) -> List<Int> {
  var pipes = tee()
  pipes.stopcock = pipes.joint_at(Point { x: 10, y: 2 })
  route = Route(pipes, pipes.joint_at(Point { x: 0, y: 0 }))
  var signal = Signal(route, [0, 6, 20], pipes.joint_at(ear), 3)
  while not signal.is_over() { signal.advance([], is_open(signal.clock + 1)) }
  signal.heard
}

test "a stopcock lets through just the knocks that leave it while it's open" {
  expect heard_with_stopcock(branch_end, _ => false).is_empty()
  expect heard_with_stopcock(branch_end, _ => true) == [8, 14, 28]
  expect heard_with_stopcock(branch_end, tick => tick == 13) == [14]
  expect heard_with_stopcock(branch_end, tick => tick != 13) == [8, 28]
}

test "however a stopcock is turned, every knock reaches it and the other branch" (
  turns: [Bool; 32],
) {
  expect heard_with_stopcock(Point { x: 10, y: 2 }, tick => turns[tick.floor_mod(32)])
    == [6, 12, 26]
  expect heard_with_stopcock(far_end, tick => turns[tick.floor_mod(32)]) == [10, 16, 30]
}
