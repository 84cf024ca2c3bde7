import random
import shading { vec2 }
import ./landmarks {
  beside_bathtub, beside_ferns, fools_night, joint_under, near_osip, near_vera, on_main_pipe,
  on_mend, on_stopcock, stargazer, vacant,
}

fn World.run(edit self, seconds: Int, touch: Touch? = none) {
  for _ in 0..seconds * 10 { @step(0.1, touch) }
}

fn World.count_ribs(self, is_melted: Bool) -> Int {
  @night.spots.sum(
    spot => spot.ferns.sum(fern => fern.ribs.count(rib => (rib.melted_at is not none) == is_melted))
  )
}

fn World.drops_in_icicles(self, above: F32 = 999) -> Int {
  @water.runnels.sum(
    strip => strip.icicles.filter(icicle => icicle.y < above).sum(icicle => icicle.drops)
  )
}

// The passing of the night.

test "a visitor comes in after four moves, and each knock of the fifth is one strike" {
  var house = World(each(1, -1, Int.max_value()))
  expect house.night.exchange.turns().size == 4 and house.strikes == 4 * 15 + 1
  while house.night.exchange.pending is not none { house.step(0.1) }
  expect house.strikes == 5 * 15 and house.seconds_since_move() < 0.11
}

test "the night runs at thirty ticks a second, whatever the frame rate" {
  frames = each(4, 32, 128)
  var house = World(1)
  start = house.night.now
  for _ in 0..2 * frames { house.step(1 / F32(frames)) }
  expect house.night.now == start + 60
}

test "a pipe shivers just where a knock is, and never beyond the hand" {
  var house = World(1)
  for _ in 0..250 {
    house.step(1.0 / 32.0, Touch { at: on_main_pipe, is_pressed: true })
    for joint, patch in house.skin.patches {
      expect (patch.quiet_ticks == 0) == house.night.exchange.signal.is_ringing(joint)
    }

    expect house.night.message() > 4
      or house.skin.patches[pipework.joint_at(58, 42)].quiet_ticks > 0
  }
}

// Mixes where every knock is at each frame, and the times and the place of every rib. A meddling
// hand darts about between the kitchen's copper and the vacant flat's pipe.
fn fingerprint(seed: Int, is_meddled_with: Bool) -> Int {
  var house = World(seed), rng = random.new(seed), numbers = List<Int>()
  for _ in 0..3000 {
    at = vec2(F32(rng.between(208, 270)), F32(rng.between(80, 88))) / 2
    house.step(0.05, if is_meddled_with { Touch { at, is_pressed: rng.chance(0.9) } } else { none })
    var ringing = 0
    for joint, point in pipework.pipes.joints {
      if house.night.exchange.signal.is_ringing(joint) { ringing += point.x * 100 + point.y }
    }

    numbers.push(ringing)
  }

  for k, spot in house.night.spots {
    for fern in spot.ferns {
      for index, rib in fern.ribs {
        place = house.thicket.bushes[k].place_of(fern, index) * 8
        numbers += [fern.message, rib.knock, rib.grown_at, rib.melted_at else -1]
        numbers += [place.x.to_int_clamped(), place.y.to_int_clamped()]
      }
    }
  }

  var mixed = 0
  for number in numbers { mixed = (mixed * 31 + number) % 1_000_000_007 }
  mixed
}

// The numbers were recorded while the mend was still a gap. house/mend.stet says how they're kept.
test "a night whose stopcock is never turned has the knocks and ferns that it always had" {
  set_time_limit(2m)
  expect [fingerprint(3, false), fingerprint(fools_night, false)] == [872969152, 391789145]
  expect [fingerprint(1, true), fingerprint(3, true)] == [552103086, 677921840]
}

// A hand that holds a pipe.

test "only a hand that's closed on the main pipe stops the game" {
  (at, is_pressed, stops) =
    each((beside_bathtub, true, true), (beside_bathtub, false, false), (vec2(144, 28), true, false))
  var house = World(1)
  turns = house.night.exchange.turns().size
  house.run(40, Touch { at, is_pressed })
  expect (house.night.exchange.turns().size == turns) == stops
  house.run(45)
  expect house.night.exchange.turns().size > turns
}

test "a hand that keeps still lets every knock reach the joint before it" {
  var house = World(1)
  house.run(12, Touch { at: beside_ferns, is_pressed: true })
  spot = house.night.spots[stargazer]
  expect spot.joint == pipework.joint_at(98, 20) and spot.knocks == 75
  expect house.night.exchange.turns().size == 4
}

test "no knock slips past a trembling hand" {
  var house = World(1)
  for frame in 0..360 {
    house.step(1.0 / 30.0, Touch { at: vec2(104, 74.8 + F32(frame % 3) * 0.3), is_pressed: true })
    expect house.night.exchange.signal.heard.is_empty()
  }
}

test "no knock slips past a hand that slides toward the knocker" {
  var house = World(1)
  house.run(2, Touch { at: vec2(112, 20), is_pressed: true })
  for frame in 0..120 {
    house.step(1.0 / 60.0, Touch { at: vec2(112 - F32(frame) / 3, 20), is_pressed: true })
  }

  house.run(3, Touch { at: vec2(72, 20), is_pressed: true })
  expect house.night.spots[near_osip].knocks == 4 * 15
}

// Each slide is up to four joints a frame, either way, for twenty frames.
test "however a closed hand slides along the main, neither player hears a knock" (
  start: u8,
  slides: [u8; 24],
  frame_rate: u8,
) {
  main = pipework.main_joints
  var house = World(1), along = Int(start) % (main.size - 2)
  house.step(0, Touch { at: pipework.place_of(main[along]), is_pressed: true })
  for slide in slides {
    for _ in 0..20 {
      along = (along + Int(slide % 9) - 4).clamp(0, main.size - 1)
      touch = Touch { at: pipework.place_of(main[along]), is_pressed: true }
      house.step(1 / (4 + F32(frame_rate)), touch)
      expect house.night.exchange.signal.heard.is_empty()
    }
  }
}

test "no knock slips past a hand that slides along the main at full zoom" {
  (main, stride) = (pipework.main_joints, each(1, 3))
  var house = World(1)
  for frame in 0..2000 {
    along = (frame * stride % (2 * main.size - 2) - main.size + 1).abs()
    at = pipework.place_of(main[main.size - 1 - along])
    house.step(1.0 / 60.0, Touch { at, is_pressed: true, size: 1 / F32(6).sqrt() })
    expect house.night.exchange.signal.heard.is_empty()
  }
}

test "the game goes on after the pipe has been held for a quarter of an hour" {
  set_time_limit(2m)
  var house = World(1)
  for _ in 0..900 { house.step(1, Touch { at: vec2(112, 86), is_pressed: true }) }
  (spot, bush) = (house.night.spots[near_osip], house.thicket.bushes[near_osip])
  expect bush.stems.size > 128 and bush.stems.keys() == spot.ferns.map(fern => fern.message)
  expect house.night.exchange.turns().size == 4
  house.run(30)
  expect house.night.exchange.turns()[4].move == World(1).night.exchange.pending
}

test "the opening move is still on the wall after every move has been muffled once" {
  set_time_limit(2m)
  var house = World(5)
  opening = house.night.spots[near_vera].ferns[0]
  while house.night.exchange.turns().size < 60 {
    is_pressed = house.night.exchange.purpose == :move
    house.step(1, Touch { at: beside_bathtub, is_pressed })
  }

  expect house.night.spots[near_vera].ferns[0] == opening
}

// A hand that melts the frost, the icicles and the rime.

test "a quick rub melts all that it passes, and the water freezes again below" {
  var house = World(1)
  house.step(0.02, Touch { at: vec2(5, 49), is_pressed: true })
  house.step(0.02, Touch { at: vec2(155, 49), is_pressed: true })
  melted = house.count_ribs(true)
  expect 40 < melted < house.count_ribs(false)
  expect house.water.runnels.sum(strip => strip.poured) == melted

  house.run(30)
  expect house.water.runnels.all(strip => strip.beads.is_empty())
  expect house.drops_in_icicles() > melted / 2 and house.drops_in_icicles(above: 44) == 0
}

test "however the hand wanders, each melted rib is water and each standing one has a stem" (
  stops: [(u8, u8, Bool); 12],
  seed: u8,
) {
  var house = World(seed)
  for (x, y, is_pressed) in stops {
    for _ in 0..8 {
      house.step(0.25, Touch { at: vec2(F32(x) - 40, F32(y) / 2), is_pressed })
    }
  }

  var drops = 0
  for k, spot in house.night.spots {
    for fern in spot.ferns {
      expect house.thicket.bushes[k].stems.has(fern.message)
      drops += fern.purpose.force * fern.ribs.count(rib => rib.melted_at is not none)
    }
  }

  expect house.water.runnels.sum(strip => strip.poured) == drops
}

// The frost of the middle floor has been rubbed away, and has had time to freeze again.
fn hung_with_icicles(seed: Int) -> World {
  var house = World(seed)
  house.step(0.02, Touch { at: vec2(5, 49), is_pressed: true })
  house.step(0.02, Touch { at: vec2(155, 49), is_pressed: true })
  house.run(30)
  house
}

test "a hand melts the icicles that it's on, and no others" {
  var house = hung_with_icicles(1)
  before = house.water.runnels
  at = vec2(25, 62)
  house.run(3, Touch { at, is_pressed: true })

  var melted = 0
  for k, strip in house.water.runnels {
    for ledge, icicle in strip.icicles {
      had = before[k].icicles[ledge].drops
      distance = (vec2(strip.x, icicle.y) - at).length()
      if distance < 4 { melted += had }
      expect distance >= 4 or icicle.drops == 0
      expect distance < 12 or icicle.drops >= had
    }
  }

  expect melted > 0
}

test "a hand wipes the rime off a pipe, and the cold brings it back" {
  var house = World(1)
  (under, aside) = (joint_under(on_main_pipe), pipework.joint_at(62, 42))
  house.run(1, Touch { at: on_main_pipe, is_pressed: false })
  expect house.skin.patches[under].rime < 0.1 and house.skin.patches[aside].rime == 1
  house.run(40)
  expect house.skin.patches[under].rime == 1
}

test "a hand wipes off as much rime on a slow screen as on a fast one" {
  left = [10, 120].map(frames => {
    var house = World(1)
    for _ in 0..frames / 10 {
      house.step(1 / F32(frames), Touch { at: on_main_pipe, is_pressed: false })
    }

    house.skin.patches[joint_under(on_main_pipe)].rime
  })

  expect (left[0] - left[1]).abs() < 0.01
}

test "a resting hand leaves the same rime at any frame rate" (frames: u8, quarters: u8) {
  left = [15, 1 + Int(frames % 36)].map(per_quarter => {
    var house = World(1)
    for _ in 0..per_quarter * Int(quarters % 4) {
      house.step(0.25 / F32(per_quarter), Touch { at: on_main_pipe, is_pressed: true })
    }

    house.skin.patches.map(patch => patch.rime)
  })

  for joint, rime in left[0] { expect (rime - left[1][joint]).abs() < 0.01 }
}

// The boiler.

test "after a game the boiler melts every rib, and the players change colors" {
  set_time_limit(2m)
  var house = World(each(1, 2))
  while house.night.exchange.ending is none { house.step(1) }
  expect house.blaze() == 0 and house.count_ribs(true) == 0
  house.run(30)
  ribs = house.night.spots.sum(spot => spot.knocks)
  expect house.count_ribs(false) == 0 and house.water.runnels.sum(strip => strip.poured) == ribs

  house.run(30)
  expect house.blaze() == 0 and house.night.exchange.white == :downstairs
  expect house.night.exchange.turns().size > 0 and house.count_ribs(false) > 0
}

test "the boiler melts every icicle" {
  set_time_limit(2m)
  var house = hung_with_icicles(1)
  while house.night.exchange.ending is none { house.step(1) }
  expect house.drops_in_icicles() > 20
  house.run(30)
  expect house.drops_in_icicles() == 0
}

test "the boiler's last meltwater hangs in icicles in the next game, whose ribs all stand" {
  set_time_limit(2m)
  frames = each(5, 32)
  var house = World(fools_night)
  while house.night.exchange.ending is not none { house.step(1 / F32(frames)) }
  for _ in 0..30 * frames { house.step(1 / F32(frames)) }
  expect house.water.runnels.sum(strip => strip.icicles.count(icicle => icicle.drops > 0)) > 50
  expect house.count_ribs(true) == 0 and house.count_ribs(false) > 0
}

// The stopcock and the vacant flat.

// Night 3, with the stopcock opened while Osip is thinking about his third move, which is
// message 5.
fn opened_for_osip() -> World {
  var house = World(3)
  while house.night.message() < 5 { house.step(0.1) }
  house.turn_stopcock()
  house
}

// Steps a tick at a time to the end of a message, and returns the ticks at which it was struck.
fn World.strike_out(edit self, touch: Touch? = none) -> ignorable List<Int> {
  message = @night.message()
  var struck = List<Int>()
  while @night.message() == message {
    strikes = @strikes
    @step(1.0 / 32.0, touch)
    if @strikes > strikes { struck.push(@night.now) }
  }

  struck
}

test "no rib grows in the vacant flat in a whole game, if its stopcock is left alone" {
  set_time_limit(2m)
  var house = World(3)
  while house.night.exchange.ending is none { house.step(1) }
  house.run(5)
  expect house.night.spots[vacant].joint == pipework.joint_at(136, 42)
  expect house.night.spots[vacant].knocks == 0 and not house.is_stopcock_open
}

test "an open stopcock lets Osip's knocks reach the bracket in 70 ticks, and Vera's in 82" {
  var house = opened_for_osip()
  (by_osip, by_vera) = (house.strike_out(), house.strike_out())
  grown = house.night.spots[vacant].ferns.map(fern => fern.ribs.map(rib => rib.grown_at))
  expect by_osip.size == 15 and by_vera.size == 15
  expect grown == [by_osip.map(tick => tick + 70), by_vera.map(tick => tick + 82)]
  expect house.night.exchange.turns()[5..].map(turn => turn.notation()) == ["Bf8–b4+", "Nb1–d2"]
  expect house.night.messages.all(sent => sent.purpose == :move)
  expect house.skin.patches[pipework.joint_at(144, 56)].quiet_ticks < 100
}

test "a hand on the side pipe shields the vacant flat, though its stopcock is open" {
  var house = opened_for_osip()
  house.strike_out(Touch { at: vec2(118, 42), is_pressed: true })
  expect house.night.exchange.turns().size == 6 and house.night.exchange.purpose == :move
  expect house.night.spots[vacant].knocks == 0 and house.is_stopcock_open
}

test "a hand on either side of the mend shields the vacant flat, and one past its bracket doesn't" {
  // The hand and its grip are measured along the pipe from the mend.
  (offset, gripped, ribs) = each((-0.1, -2.0, 0), (0.1, 2.0, 0), (14.0, 14.0, 15))
  var house = opened_for_osip()
  house.strike_out(Touch { at: on_mend + vec2(F32(offset), 0), is_pressed: true })
  expect house.hand?.grip == joint_under(on_mend + vec2(F32(gripped), 0))
  expect house.night.spots[vacant].knocks == ribs
  expect house.night.exchange.turns().size == 6 and house.night.exchange.purpose == :move
}

test "the vacant flat's ferns stay when it's shut off, until the boiler thaws them" {
  set_time_limit(2m)
  var house = opened_for_osip()
  for _ in 0..2 { house.strike_out() }
  house.turn_stopcock()
  grown = house.night.spots[vacant]
  while house.boiler_warmth() is none { house.step(1) }
  expect grown.knocks == 30 and house.night.spots[vacant] == grown
  house.run(22)
  expect house.night.spots[vacant].ferns.sum(
    fern => fern.ribs.count(rib => rib.melted_at is not none)
  ) == 30
}

// Each turn comes up to 255 ticks after the last, so many are in the middle of a message.
test "however the stopcock is turned, the flat gains just the knocks that it let in, and nothing else changes" (
  seed: u8,
  waits: [u8; 12],
) {
  var house = World(seed)
  var untouched = copy house
  var due = List<Int>()
  for wait in waits {
    house.turn_stopcock()
    for _ in 0..Int(wait) {
      (tick, is_waiting) =
        (house.night.now, house.night.exchange.signal.is_ringing(joint_under(on_stopcock)))
      house.tick()
      untouched.tick()
      if is_waiting and house.is_stopcock_open { due.push(tick + 6) }
    }
  }

  grown = house.night.spots[vacant].ferns.flat_map(fern => fern.ribs.map(rib => rib.grown_at))
  expect grown == due.filter(tick => tick <= house.night.now)
  expect house.night.exchange.games == untouched.night.exchange.games
  expect house.night.messages == untouched.night.messages
  for k, spot in house.night.spots { expect k == vacant or spot == untouched.night.spots[k] }
}

test "a whole game and the next have the same moves at the same ticks with the stopcock open" {
  set_time_limit(2m)
  var house = World(3)
  var untouched = copy house
  house.turn_stopcock()
  while house.night.exchange.white == :upstairs or house.night.exchange.turns().size < 4 {
    house.step(1)
    untouched.step(1)
    expect house.night.exchange.games == untouched.night.exchange.games
    expect house.night.messages == untouched.night.messages
    expect house.night.exchange.signal.clock == untouched.night.exchange.signal.clock
  }

  expect house.is_stopcock_open and house.night.spots[vacant].knocks >= 60
}
