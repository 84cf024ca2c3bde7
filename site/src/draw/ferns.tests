import ../house/hand { Touch }
import ../landmarks { near_vera, sleeper }
import ../world { World }

test "there's a feather for each knock that reached a spot, and a repeat's are twice as thick" {
  var house = World(1)
  while house.night.exchange.purpose != :question {
    house.step(0.1, Touch { at: vec2(68, 35), is_pressed: true, size: 0 })
  }

  while house.night.message() < 7 { house.step(0.1) }

  // Vera's room is on the near side of the hand, and the sleeper's is on the far side.
  for (k, room, plain_ribs) in [(near_vera, "vera", 5 * 15 + 5), (sleeper, "sleeper", 4 * 15 + 5)] {
    feathers = feathers_of(house.thicket.bushes[k], house.night.spots[k], house.night.now)
    expect house.thicket.bushes[k].room.name == room and feathers.size == plain_ribs + 15
    expect feathers[..plain_ribs].all(feather => feather.thickness == 1)
    expect feathers[plain_ribs..].all(feather => feather.thickness == 2)
  }
}

fn standing_feathers(house: World) -> List<Feather> {
  var all = List<Feather>()
  for k, bush in house.thicket.bushes {
    all += feathers_of(bush, house.night.spots[k], house.night.now)
  }

  all.filter(feather => feather.melted_at == never_melts)
}

// Points along both shafts, ending with a tip. These were worked out by hand from the shader.
fn Feather.drawn_shafts(self, house: World) -> List<Vec2> {
  grown = saturate((F32(house.night.now) + house.phase - @grown_at) / 9)
  List.filled_by(42, k => {
    (side, along) = (F32(k / 21 * 2 - 1), F32(k % 21) / 20)
    offset =
      @heading * (0.5 + 0.225 * along) + @heading.perpendicular() * (side * (0.866 - 0.13 * along))
    @at + offset * (along * @length * grown * (2 - grown))
  })
}

test "a fingertip on the tip of the longest rib melts it into one drop, at any zoom" {
  var house = World(3)
  before = standing_feathers(house)
  longest = before.max_by(feather => (feather.length * 1000).to_int_clamped()) else panic("no ribs")
  at = longest.drawn_shafts(house)[each(20, 41)]
  house.step(0, Touch { at, is_pressed: false, size: 1 / F32(each(1, 6)).sqrt() })
  after = standing_feathers(house)
  expect not after.has(longest)
  expect house.water.runnels.sum(strip => strip.poured) == before.size - after.size
}

// Each stroke ends near one rib, which is often one of those that are still sprouting.
test "a stroke melts just the ribs that it reaches as they're drawn, to within half a unit" (
  seed: u8,
  delay: u8,
  target: u16,
  ends: [(i8, i8); 2],
  zoom: u8,
  is_pressed: Bool,
) {
  var house = World(seed % 4)
  house.step(2 + F32(delay) / 100)
  before = standing_feathers(house).sorted_by(feather => (-feather.grown_at).to_int_clamped())
  middle = before[Int(target) % (if delay % 2 == 0 { 10 } else { before.size })].at
  (from, to) = (
    middle + vec2(F32(ends[0].0), F32(ends[0].1)) / 4,
    middle + vec2(F32(ends[1].0), F32(ends[1].1)) / 24,
  )
  size = 1 / (1 + F32(zoom % 6)).sqrt()
  for at in [from, to] { house.step(0, Touch { at, is_pressed, size }) }

  (after, radius) = (standing_feathers(house), size * (if is_pressed { 4.5 } else { 2.2 }))
  for feather in before {
    gaps = feather.drawn_shafts(house).map(point => distance_to_line(point, from, to) - radius)
    if gaps.any(gap => gap < -0.5) { expect not after.has(feather) }
    if gaps.all(gap => gap > 0.5) { expect after.has(feather) }
  }
}

test "a question's five violet ribs cover as much wall as a move's fifteen" {
  var house = World(each(1, 3))
  while house.night.exchange.purpose != :question {
    house.step(0.1, Touch { at: vec2(68, 35), is_pressed: true, size: 0 })
  }

  while house.night.message() < 6 { house.step(0.1) }
  questions = standing_feathers(house).filter(feather => feather.color == tint(:question))
  moves = standing_feathers(house).filter(feather => feather.color == tint(:move))
  expect questions.size == 17 * 5
  expect questions.all(feather => feather.color.b > feather.color.r > feather.color.g)
  expect 0.9 < mean_vane(questions) * 5 / (mean_vane(moves) * 15) < 2
}

// A vane's area goes by its length and its barbs', as the shader draws them.
fn mean_vane(feathers: [Feather]) -> F32 {
  feathers.sum(feather => feather.length * (0.1 + feather.length * 0.11) * feather.plumage)
    / F32(feathers.size)
}

test "a click picks the fern with the nearest standing rib as it's drawn, within two units" (
  seed: u8,
  delay: u8,
  target: u16,
  offset: (i8, i8),
) {
  var house = World(seed % 4)
  house.step(2 + F32(delay) / 100)
  ribs = standing_feathers(house)
  point = ribs[Int(target) % ribs.size].at + vec2(F32(offset.0), F32(offset.1)) / 24
  if delay % 2 == 0 {
    house.step(0, Touch { at: point, is_pressed: false, size: 0.5 })
  }

  // The points along a shaft are a fifth of a unit apart at most.
  nearest = distance_to_shafts(point, standing_feathers(house), house)
  (k, message) = house.thicket.fern_near(point, house.night, house.phase) else {
    expect nearest > 1.98
    return
  }

  fern = house.night.spots[k].fern_of(message) else panic("the picked fern isn't there")
  picked = feathers_of(house.thicket.bushes[k], house.night.spots[k], house.night.now).filter(
    feather => feather.melted_at == never_melts
      and fern.ribs.any(rib => F32(rib.grown_at) == feather.grown_at)
  )
  expect distance_to_shafts(point, picked, house) < min(nearest + 0.15, 2.02)
}

fn distance_to_shafts(point: Vec2, feathers: [Feather], house: World) -> F32 {
  var least: F32 = 999
  for feather in feathers {
    for drawn in feather.drawn_shafts(house) { least = min(least, (drawn - point).length()) }
  }

  least
}
