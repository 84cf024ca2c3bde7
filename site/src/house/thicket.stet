// Where each fern lies on the wall. A new one sprouts from its bracket, or from a rib of one of
// that bracket's older ferns, and heads for the barest wall that it can find.
import math { tau }
import random { Rng }
import shading { Vec2, mix, saturate }
import ../rules/frost { Spot }
import ../rules/night { Night }
import ../rules/warmth { Warmth, distance_to_line }
import ./meltwater { Meltwater }
import ./pipework { place_of }
import ./rooms { Room, room_at }
import ./stem { Stem }

const tries_per_fern = 36

// A click picks a fern from this far away.
pub const picking_reach = 2

// A fern bulges by less than this between the points at which it's checked against the walls.
const clearance = 0.02

// The stems of one spot's ferns, by their message. `revision` goes up whenever its frost changes.
pub data Bush { room: Room, stems: Map<Int, Stem> = Map(), revision: Int = 0 }

// There's a bush for each of the night's spots.
pub type Thicket { pub readonly bushes: List<Bush>, rng: Rng }

pub fn Thicket.new(seed: Int) -> Thicket {
  bushes = pipework.brackets.map(joint => Bush {
    room: room_at(place_of(joint)) else panic("a bracket is outdoors"),
  })

  Thicket { bushes, rng: random.new(seed) }
}

// Call this after each of the night's ticks, so that every fern has a stem.
pub fn Thicket.grow(edit self, tonight: Night) {
  for k, spot in tonight.spots {
    if not tonight.exchange.signal.is_ringing(spot.joint) { continue }
    @bushes[k].revision += 1
    if not @bushes[k].stems.has(tonight.message()) { @plant(k, tonight) }
  }
}

// Each rib that's warm anywhere melts into a drop of water, or two if it's a thick one. `phase` is
// how much of the next tick has passed.
pub fn Thicket.melt(
  edit self,
  patch: Warmth,
  edit tonight: Night,
  edit water: Meltwater,
  phase: F32,
) {
  claim night.has_same_record(old tonight, tonight)
  claim water.poured() - old water.poured() == tonight.drops() - old tonight.drops()

  for k, edit bush in @bushes {
    for (index, rib) in bush.warm_ribs(tonight.spots[k], patch, F32(tonight.now) + phase) {
      if not tonight.melt(k, index, rib) { continue }
      fern = tonight.spots[k].ferns[index]
      water.pour(bush.place_of(fern, rib), fern.purpose.force)
      bush.revision += 1
    }
  }
}

// Each is given by the position of its fern, and its own position in that.
fn Bush.warm_ribs(self, spot: Spot, patch: Warmth, now: F32) -> List<(Int, Int)> {
  var found = List<(Int, Int)>()
  for index, fern in spot.ferns {
    shoot = @stems[fern.message]
    if not patch.covers(shoot.root, margin: shoot.reach()) { continue }
    for k, rib in fern.ribs {
      if rib.melted_at is not none { continue }
      progress = shoot.progress_of(fern, k)
      if not patch.covers(shoot.point_at(progress), margin: shoot.rib_reach_at(progress)) {
        continue
      }

      points = shoot.rib_points(progress, stem.growth_at(now - F32(rib.grown_at)))
      if points.any(point => patch.covers(point)) { found.push((index, k)) }
    }
  }

  found
}

// The spot and the message of the fern with the nearest standing rib, if one is in reach. The newer
// wins a tie.
pub fn Thicket.fern_near(self, point: Vec2, tonight: Night, phase: F32) -> (Int, Int)? {
  var found: (Int, Int)? = none, least: F32 = picking_reach, newest = -1
  for k, bush in @bushes {
    for fern in tonight.spots[k].ferns {
      shoot = bush.stems[fern.message]
      if (point - shoot.root).length() > shoot.reach() + picking_reach { continue }
      distance = distance_to_ribs(point, fern, shoot, F32(tonight.now) + phase) else continue
      begun = fern.ribs[0].grown_at
      if distance < least or (distance == least and begun > newest) {
        (found, least, newest) = (some((k, fern.message)), distance, begun)
      }
    }
  }

  found
}

// How far a point is from the nearest shaft of a fern's standing ribs, as far as they've grown.
fn distance_to_ribs(point: Vec2, fern: frost.Fern, shoot: Stem, now: F32) -> F32? {
  var least: F32? = none
  for k, rib in fern.ribs {
    if rib.melted_at is not none { continue }
    points = shoot.rib_points(shoot.progress_of(fern, k), stem.growth_at(now - F32(rib.grown_at)))
    for end in 1..points.size {
      distance = distance_to_line(point, points[end - 1], points[end])
      least = min(least else distance, distance)
    }
  }

  least
}

// Forgets the last game's stems.
pub fn Thicket.clear(edit self) {
  for edit bush in @bushes { bush = Bush { room: bush.room, revision: bush.revision + 1 } }
}

fn Thicket.plant(edit self, k: Int, tonight: Night) {
  (spot, room) = (tonight.spots[k], @bushes[k].room)
  taken = @frosted_points(room, tonight)
  var best = best_try(@bushes[k], spot, taken, tonight, edit @rng)

  // In a narrow room, now and then none fits. More tries are drawn from a copy, so that the ferns
  // of the other rooms don't depend on how many it takes.
  var spare = copy @rng
  while best is none {
    best = best_try(@bushes[k], spot, taken, tonight, edit spare)
  }

  @bushes[k].stems[tonight.message()] = best else panic("no stem fits")
}

fn best_try(bush: Bush, spot: Spot, taken: [Vec2], tonight: Night, edit rng: Rng) -> Stem? {
  tries = List.filled_by(tries_per_fern, _ => {
    shoot = sprout(bush, spot, tonight, edit rng)
    ((crowding(shoot, bush.room, taken) + straying(shoot, spot)).to_int_clamped(), shoot)
  })

  ranked = tries.sorted_by(((marks, _)) => marks).map(((_, shoot)) => shoot)
  ranked.first_where(shoot => fits(shoot, bush.room))
}

// Whether the stem keeps out from behind the chessboards, and stays in the room with all its ribs.
fn fits(shoot: Stem, room: Room) -> Bool {
  shoot.stages().all(progress => {
    at = shoot.point_at(progress)
    is_inside = room.area().contains(at, margin: -clearance - shoot.rib_reach_at(progress))
      or shoot.rib_points(progress).all(point => room.area().contains(point, margin: -clearance))
    is_inside and not rooms.boards.any(board => board.contains(at))
  })
}

// A sample of the ribs that are still standing in a room.
fn Thicket.frosted_points(self, room: Room, tonight: Night) -> List<Vec2> {
  var points = List<Vec2>()
  for k, bush in @bushes {
    if bush.room != room { continue }
    for fern in tonight.spots[k].ferns {
      for rib in 2..fern.ribs.size by 4 {
        if fern.ribs[rib].melted_at is none { points.push(bush.place_of(fern, rib)) }
      }
    }
  }

  points
}

pub fn Bush.place_of(self, fern: frost.Fern, rib: Int) -> Vec2 {
  shoot = @stems[fern.message]
  shoot.point_at(shoot.progress_of(fern, rib))
}

fn sprout(bush: Bush, spot: Spot, tonight: Night, edit rng: Rng) -> Stem {
  side: F32 = if rng.chance(0.5) { 1 } else { -1 }
  (root, angle) = foothold(bush, spot, side, edit rng)
  duration = tonight.exchange.signal.beats.last() else panic("a message has no knocks")

  // The first ferns are the grandest, and later ones fill the gaps between them.
  grandeur = mix(14.5, 10, saturate(F32(spot.ferns.size) / 30))
  length = grandeur * between(0.65, 1.05, edit rng) + F32(tonight.exchange.purpose.force - 1) * 2

  // A question has few ribs, so they stay long all the way to its curled tip.
  if tonight.exchange.purpose == :question {
    return Stem { root, angle, bend: side * 2.2, length, duration, dwindling: 0.12 }
  }

  Stem { root, angle, bend: side * between(0.4, 1.7, edit rng), length, duration }
}

// Where a new stem might start, and at what angle.
fn foothold(bush: Bush, spot: Spot, side: F32, edit rng: Rng) -> (Vec2, F32) {
  elders = spot.ferns[..spot.ferns.size - 1]
  if elders.get(rng.below(elders.size + 2)) is some(parent) {
    rib = rng.below(parent.ribs.size)
    if parent.ribs[rib].melted_at is none {
      shoot = bush.stems[parent.message]
      progress = shoot.progress_of(parent, rib)
      return (
        shoot.point_at(progress),
        shoot.angle_at(progress) + side * between(0.3, 1.1, edit rng),
      )
    }
  }

  (place_of(spot.joint), between(0, tau, edit rng))
}

fn between(low: F32, high: F32, edit rng: Rng) -> F32 { mix(low, high, F32(rng.float())) }

// A stem is marked down for the frost that's near it, and far more for leaving its room or going
// behind a chessboard.
fn crowding(shoot: Stem, room: Room, taken: [Vec2]) -> F32 {
  var total: F32 = 0
  for quarter in 1..=4 {
    point = shoot.point_at(F32(quarter) / 4)
    total += taken.sum(other => 100 / (1 + (other - point).length_squared() / 4).powi(2))
    if not room.area().contains(point, margin: -1.5) { total += 100_000 }
    if rooms.boards.any(board => board.contains(point, margin: 1)) { total += 100_000 }
  }

  total
}

// A young bush stays close to its bracket, so that the frost creeps outward as the game goes on.
fn straying(shoot: Stem, spot: Spot) -> F32 {
  reach = F32(spot.ferns.size) * 0.5 - 1
  max((shoot.root - place_of(spot.joint)).length() - reach, 0) * 100
}
