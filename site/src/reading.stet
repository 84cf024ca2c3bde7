// What a visitor has picked while Read is on. It has a frozen copy of the world, so nothing here
// can change the night.
import shading { Vec2 }
import ./chess/game { Game }
import ./house/pipework
import ./rules/code
import ./rules/frost { Fern }
import ./rules/history
import ./world { World }

const stargazers_spot: Int =
  pipework.brackets.find(pipework.joint_at(98, 20)) else panic("the stargazer has no bracket")

// What has become of one knock at one spot. An awaited one hasn't had the time to get there.
pub type Fate = standing | melted | lost | awaited

// A pick is one message at one of the night's spots.
pub type Reading {
  pub readonly house: Frozen<World>,
  pub readonly message: Int? = none,
  pub readonly spot: Int = stargazers_spot,
}

// It opens on the last move that arrived.
pub fn Reading.new(house: World) -> Reading {
  var opened = Reading { house: Frozen.of(house) }
  turns = house.night.exchange.turns().size
  if turns > 0 { opened.choose_move(turns - 1) }
  opened
}

pub fn Reading.choose_move(edit self, turn: Int) {
  @message = history.delivery_of(@house.night, turn)
}

pub fn Reading.earlier(self) -> Int? { history.earlier(@house.night, try @message) }

// With nothing picked, it's the first message that has grown a rib.
pub fn Reading.later(self) -> Int? { history.later(@house.night, @message else -1) }

pub fn Reading.step_back(edit self) {
  if @earlier() is some(message) { @message = message }
}

pub fn Reading.step_on(edit self) {
  if @later() is some(message) { @message = message }
}

pub fn Reading.pick_at(edit self, point: Vec2) {
  if @house.thicket.fern_near(point, @house.night, @house.phase) is some((spot, message)) {
    (@spot, @message) = (spot, message)
  }
}

pub fn Reading.fern(self) -> read Fern? { @house.night.spots[@spot].fern_of(try @message) }

// There's one for each knock of the picked fern's message.
pub fn Reading.fates(self) -> List<Fate> {
  fern = @fern() else return []
  knocks = if fern.purpose == :question { code.question.size } else { code.knocks_per_move }
  List.filled_by(knocks, knock => match fern.ribs.first_where(rib => rib.knock == knock) {
    some(rib) if rib.melted_at is none => Fate.standing
    some(_) => :melted
    none if @is_awaited(knock) => :awaited
    none => :lost
  })
}

fn Reading.is_awaited(self, knock: Int) -> Bool {
  signal = @house.night.exchange.signal
  @message == @house.night.message()
    and signal.route.approaches[@house.night.spots[@spot].joint] is some(approach)
    and signal.clock < signal.beats[knock] + approach.distance
}

// The one game that both boards show.
pub fn Reading.game(self) -> Game {
  // It's the beginning of the game that's being played, so its board is one that has been reached.
  spec played = @house.night.exchange.turns()
  claim result.turns.size <= played.size and identical(result.turns, played[..result.turns.size])

  message = @message else return @house.night.exchange.games[0]
  history.game_after(@house.night, message)
}

// The position in the score of the move that the picked message delivered, if it did.
pub fn Reading.chosen_move(self) -> Int? {
  message = try @message
  if history.has_delivered(@house.night, message) {
    @house.night.messages[message].turn
  } else {
    none
  }
}
