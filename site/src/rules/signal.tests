import ./plumbing { Plumbing, Point }

// A pipe along the top, with a branch down from its middle, and a stray piece beyond a gap.
fn tee() -> Plumbing {
  var pipes = Plumbing {}
  pipes.lay([(20, 0), (0, 0)])
  pipes.lay([(10, 0), (10, 6)])
  pipes.lay([(22, 0), (30, 0)])
  pipes
}

// Knocks from the left end, and returns what's heard. The hand lets go at the tick `release`.
fn heard_at(ear: Point, hand: Point? = none, release: Int = 999) -> List<Int> {
  pipes = tee()
  route = Route(pipes, pipes.joint_at(Point { x: 0, y: 0 }))
  var signal = Signal(route, [0, 6, 20], pipes.joint_at(ear), 3)
  while not signal.is_over() {
    signal.advance(
      if signal.clock < release and hand is some(at) { [pipes.joint_at(at)] } else { [] }
    )
  }

  signal.heard
}

const far_end = Point { x: 20, y: 0 }
const branch_end = Point { x: 10, y: 6 }

test "knocks keep their rhythm along every branch" {
  expect heard_at(far_end) == [10, 16, 30]
  expect heard_at(branch_end) == [8, 14, 28]
}

test "no knock crosses a gap" { expect heard_at(Point { x: 22, y: 0 }).is_empty() }

test "a hand muffles only what lies beyond it" {
  on_branch = Point { x: 10, y: 2 }
  expect heard_at(branch_end, hand: on_branch).is_empty()
  expect heard_at(far_end, hand: on_branch) == [10, 16, 30]
}

test "a hand that lets go muffles only the knocks that came meanwhile" {
  expect heard_at(far_end, hand: Point { x: 4, y: 0 }, release: 5) == [16, 30]
}

test "a path runs back to the source, if there is one" {
  route = Route(tee(), 10)
  expect route.path_from(12) == [12, 11, 5, 6, 7, 8, 9, 10]
  expect route.path_from(15).is_empty()
}

test "a path between two joints turns at their fork" {
  route = Route(tee(), 10)
  expect route.path_between(12, 3) == [12, 11, 5, 4, 3]
  expect route.path_between(8, 6) == [8, 7, 6] and route.path_between(6, 6) == [6]
  expect route.path_between(12, 15).is_empty()
}
