// Everything that changes in the house. It's all on the CPU, and painter.stet draws it.
import shading { Vec2, smoothstep }
import ./house/boiler
import ./house/hand { Hand, Touch }
import ./house/meltwater { Meltwater }
import ./house/pipework
import ./house/skin { Skin }
import ./house/thicket { Thicket }
import ./rules/code { ticks_per_second }
import ./rules/exchange { Exchange }
import ./rules/night { Night }
import ./rules/warmth { Warmth }

// A visitor comes in at the first knock after this many moves, so that there's already frost to
// see.
const head_start = 4

// A warm icicle lets a drop fall this often.
const ticks_per_drip = 3

// `phase` is how much of the next tick has passed, from 0 to 1. `strikes` counts the knocks that
// have gone into the pipes. `held` has the joints that the closed hand has been on since the last
// tick. All of them are muffled, or a knock and a sliding hand could pass each other.
pub type World {
  pub readonly night: Night,
  pub readonly thicket: Thicket,
  pub readonly skin: Skin,
  pub readonly water: Meltwater,
  pub readonly hand: Hand? = none,
  pub readonly phase: F32 = 0,
  pub readonly strikes: Int = 0,
  pub readonly is_stopcock_open: Bool = false,
  held: List<Int> = [],
  rubbed: List<Warmth> = [],
  ticks_since_move: Int = 0,
  seed: Int,
  seconds: F64 = 0.0,
}
  // Every game is played along this house's pipes, and recorded at its brackets.
  claim identical(@night.exchange.routes, pipework.routes)
  claim @night.spots.size == pipework.brackets.size
  claim every k, spot in @night.spots { spot.joint == pipework.brackets[k] }
  // The joint in the hand's grip is muffled, and with no grip, none is.
  claim if @hand?.grip is some(joint) { @held.has(joint) } else { @held.is_empty() }

pub fn World.new(seed: Int) -> World {
  claim not result.is_stopcock_open

  var house = World {
    night: Night(Exchange(pipework.routes, :upstairs, seed), pipework.brackets),
    thicket: Thicket(seed),
    skin: Skin(),
    water: Meltwater(),
    seed,
  }

  while house.night.message() < head_start or house.night.exchange.signal.clock < 0 {
    if house.night.exchange.ending is not none { break }
    house.tick()
  }

  house
}

pub fn World.time(self) -> F32 { F32(@seconds) }

pub fn World.seconds_since_move(self) -> F32 {
  (F32(@ticks_since_move) + @phase) / ticks_per_second
}

pub fn World.turn_stopcock(edit self) {
  claim identical(self, World { ..old self, is_stopcock_open: not old @is_stopcock_open })

  @is_stopcock_open = not @is_stopcock_open
}

// `rubbed` is where a finger went while it wasn't yet the hand. That's warm too, but holds nothing.
pub fn World.step(edit self, seconds: F32, touch: Touch? = none, rubbed: [Warmth] = []) {
  // The hand follows the pointer. `may_muffle` is the rule for the joints that each tick is given,
  // and for those that are kept for the next. Once there has been a tick, that's just the grip.
  claim identical(@hand?.touch, touch)
  claim every Night.tick(_, held, _) returned _ { may_muffle(held, @hand, old @held, old @hand) }
  claim may_muffle(@held, @hand, old @held, old @hand)
  claim before World.tick(house) {
    World.tick never called or is_just_grip(house.held, house.hand)
  }

  claim if World.tick called { is_just_grip(@held, @hand) }

  // Nothing melts in the cold, and between ticks nothing but melting happens to the night.
  claim if touch is none and rubbed.is_empty() and @night.exchange.ending is none {
    Night.melt never called
  }

  claim if World.tick never called { night.has_same_record(old @night, @night) }

  // The stopcock stays as it was left, no move is taken back until the next game, and the world
  // never starts afresh.
  claim @is_stopcock_open == old @is_stopcock_open
  claim if World.start_next_game never called { continues(old @night, @night) }
  claim never uses World.new

  @move_hand(touch)
  @rubbed = rubbed
  @seconds += seconds
  @phase += seconds * ticks_per_second
  while @phase >= 1 {
    invariant may_muffle(@held, @hand, old @held, old @hand)
    invariant if World.tick called { is_just_grip(@held, @hand) }

    @phase -= 1
    @tick()
  }

  @melt(seconds)
}

fn World.move_hand(edit self, touch: Touch?) {
  claim identical(@hand?.touch, touch) and may_muffle(@held, @hand, old @held, old @hand)
  claim identical(self, World { ..old self, hand: @hand, held: @held })

  // A hand that has jumped lets go of what it held before.
  if touch?.stroke != @hand?.touch.stroke { @held = [] }
  @hand = touch.map(now => Hand(now, @hand))
  @held = if @hand is some(closed) and closed.grip is some(joint) {
    @held + closed.slide + [joint]
  } else {
    []
  }
}

// Whether the hand may muffle the joints `held`, if a frame ago it was `was` and held `earlier`.
spec fn may_muffle(held: [Int], now: Hand?, earlier: [Int], was: Hand?) -> Bool {
  // Only a pressed hand with a grip muffles anything, and it does muffle that joint.
  (some(closed), some(gripped)) = (now, now?.grip) else return held.is_empty()
  is_holding = closed.touch.is_pressed and held.has(gripped)

  // It muffles only joints that it has gripped or slid along since the last tick.
  has_touched_all = every joint in held {
    joint == gripped or closed.slide.has(joint) or earlier.has(joint)
  }

  // It muffles just its grip if it has kept still since it closed, since the view moved under it,
  // or since the last tick.
  is_still = was?.grip is none
    or closed.touch.stroke != was?.touch.stroke
    or (is_just_grip(earlier, was) and identical(some(closed.touch), was?.touch))
  is_holding and has_touched_all and if is_still { is_just_grip(held, now) }
}

spec fn is_just_grip(held: [Int], now: Hand?) -> Bool {
  every joint in held { joint == now?.grip }
}

// Melts whatever is warm, and lets the water run.
fn World.melt(edit self, seconds: F32) {
  claim night.has_same_record(old @night, @night) and identical(@hand, old @hand)
  claim if @is_cold() { Night.melt never called }

  // All the new water comes from melted ribs, and it feels the warmth as it runs.
  claim @water.poured() - old @water.poured() == @night.drops() - old @night.drops()
  claim before Meltwater.flow(_, _, felt) {
    last World.warm_patches returned warm and identical(warm, felt)
  }

  patches = @warm_patches()
  for patch in patches {
    @thicket.melt(patch, edit @night, edit @water, @phase)
    @skin.melt(patch, seconds)
  }

  @water.flow(seconds, patches)
}

spec fn continues(was: Night, next: Night) -> Bool {
  (earlier, turns) = (was.exchange.turns(), next.exchange.turns())
  earlier.size <= turns.size and turns[..earlier.size] == earlier
}

spec fn World.is_cold(self) -> Bool {
  @hand is none and @rubbed.is_empty() and @night.exchange.ending is none
}

spec fn is_felt(heat: Warmth?, patches: [Warmth]) -> Bool {
  heat is none or any patch in patches { identical(some(patch), heat) }
}

fn World.warm_patches(self) -> List<Warmth> {
  claim is_felt(@hand?.warmth, result) and is_felt(@boiler_warmth(), result)
  claim every patch in @rubbed { is_felt(patch, result) }
  claim if @is_cold() { result.is_empty() }

  [@hand?.warmth, @boiler_warmth()].filter_map(patch => patch) + @rubbed
}

fn World.seconds_since_ending(self) -> F32 {
  if @night.exchange.ending is none { 0 } else { @seconds_since_move() }
}

pub fn World.boiler_warmth(self) -> Warmth? { boiler.spread(@seconds_since_ending()) }

pub fn World.blaze(self) -> F32 { boiler.blaze(@seconds_since_ending()) }

// How much of the boiler's heat is felt at a point, from 0 to 1.
pub fn World.heating_at(self, point: Vec2) -> F32 {
  heat = @boiler_warmth() else return 0
  @blaze() * smoothstep(0, 8, heat.radius - (point - heat.from).length())
}

fn World.tick(edit self) {
  claim identical(@hand, old @hand) and @is_stopcock_open == old @is_stopcock_open

  // A joint that the hand has left behind isn't muffled again.
  claim is_just_grip(@held, @hand)

  // The night moves on by one tick, with the joints that were held and the stopcock as it stands.
  // Only a finished game is replaced.
  claim before World.start_next_game(house) { house.night.exchange.ending is not none }
  claim if World.start_next_game never called {
    night.follows(old @night, @night, old @held, @is_stopcock_open)
  }

  // On every third tick, the icicles feel both the hand and the boiler.
  claim before Meltwater.thaw(_, patches) {
    last World.warm_patches returned warm and identical(warm, patches)
  }

  claim Meltwater.thaw.calls.size == if (old @night.now + 1) % 3 == 0 { 1 } else { 0 }
  claim @water.poured() == old @water.poured()

  turns_before = @night.exchange.turns().size
  @night.tick(@held, @is_stopcock_open)
  @held = if @hand?.grip is some(joint) { [joint] } else { [] }
  @ticks_since_move = if @night.exchange.turns().size > turns_before {
    0
  } else {
    @ticks_since_move + 1
  }

  @thicket.grow(@night)
  knocks = @night.exchange.signal
  if knocks.is_ringing(knocks.route.source) { @strikes += 1 }
  @skin.tick(knocks)
  if @night.now % ticks_per_drip == 0 { @water.thaw(@warm_patches()) }
  if @seconds_since_ending() >= boiler.dies_at { @start_next_game() }
}

// Only a finished game is replaced, and the players change colors.
fn World.start_next_game(edit self) {
  proved require @night.exchange.ending is not none
  claim @night.exchange.white != old @night.exchange.white and @night.exchange.turns().is_empty()
  claim every spot in @night.spots { spot.ferns.is_empty() }

  @seed = @seed +% 1
  @night = Night(Exchange(pipework.routes, @night.exchange.white.other(), @seed), pipework.brackets)
  @thicket.clear()
}
