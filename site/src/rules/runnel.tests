fn two_ledges() -> Runnel {
  var runnel = Runnel(5, 60)
  runnel.add_ledge(20, 8)
  runnel.add_ledge(40, 8)
  runnel
}

fn Runnel.settle(edit self, warmth: [Warmth]) -> (Int, Int, Int) {
  while not @beads.is_empty() { @flow(0.05, warmth) }
  (@icicles[0].drops, @icicles[1].drops, @drained)
}

const on_first_ledge = Warmth { from: vec2(5, 21), to: vec2(5, 21), radius: 4 }

test "water freezes below where it melted, and never above" {
  var runnel = two_ledges()
  runnel.pour(25, 1)
  expect runnel.settle([]) == (0, 1, 0)
}

test "water that melts just under a ledge doesn't join a bead that's just over it" {
  var runnel = two_ledges()
  runnel.pour(19, 1)
  runnel.pour(21, 5)
  expect runnel.settle([]) == (1, 3, 2)
}

test "an icicle never holds more than has melted above it" (pours: [(u8, Bool); 12]) {
  var runnel = two_ledges(), above = 0
  for (height, is_thick) in pours {
    (y, drops) = (16 + F32(height % 16) / 2, if is_thick { 2 } else { 1 })
    runnel.pour(y, drops)
    runnel.flow(0.05, [])
    if y < 20 { above += drops }
  }

  expect runnel.settle([]).0 <= above
}

test "a bead leaves half of itself on each ledge, if there's room" {
  var runnel = two_ledges()
  runnel.pour(3, 12)
  runnel.pour(4, 8)
  expect runnel.beads.size == 1
  expect runnel.settle([]) == (8, 6, 6)
}

test "nothing freezes in the warm" {
  var runnel = two_ledges()
  runnel.pour(3, 1)
  expect runnel.settle([on_first_ledge]) == (0, 1, 0)
}

test "a warmed icicle drips onto the ledge below" {
  var runnel = two_ledges()
  runnel.pour(3, 4)
  expect runnel.settle([]) == (2, 1, 1)
  for _ in 0..5 { runnel.thaw([on_first_ledge]) }
  expect runnel.settle([]) == (0, 3, 1)
}

test "a bead leaves the same icicles at any frame rate" (x: u8, drops: u8, frame_rate: u8) {
  settled = [F32(240), 4 + F32(frame_rate)].map(frames => {
    // A ceiling has a pipe just under it.
    var runnel = Runnel(F32(x), 60)
    for y in [F32(38.7), 42.3] { runnel.add_ledge(y, 20) }
    runnel.pour(30, 1 + Int(drops))
    while not runnel.beads.is_empty() { runnel.flow(1 / frames, []) }
    runnel.icicles.map(icicle => icicle.drops)
  })

  expect settled[0] == settled[1]
}
