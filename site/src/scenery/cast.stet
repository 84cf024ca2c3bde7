// Everyone in the house, and how each of them feels just now.
import shading { Vec2, smoothstep, vec2 }
import ../draw/sketch { Sketch }
import ../house/pipework { place_of }
import ../house/rooms { Room }
import ../rules/exchange { Neighbor }
import ../world { World }
import ./cellar
import ./figure { Mood }
import ./ground_floor
import ./middle_floor
import ./players
import ./top_floor

// `x` is how far each one is from the left wall of their room.
table Resident | room: Room   | x: F32 | scale: F32 {
  knitter      | :knitter     | 10     | 1
  cat          | :top_landing | 8      | 1
  stargazer    | :stargazer   | 10     | 0.85
  sleeper      | :sleeper     | 10.5   | 1
  father       | :nursery     | 15     | 1
  cellist      | :cellist     | 13     | 1
  tea_drinker  | :kitchen     | 8.5    | 1
  nobody       | :vacant      | 13     | 1
  children     | :children    | 16     | 1
  dancers      | :dancers     | 15.5   | 1
  reader       | :bathroom    | 8      | 1
  caretaker    | :cellar      | 42.5   | 0.88
  mouse        | :cellar      | 98     | 1
}

pub fn sketch_everyone(house: World) -> Sketch {
  var pen = Sketch()
  cellar.add_boiler(edit pen, house.blaze(), house.time())
  for player in Neighbor.all {
    seat = players.seat_of(player)
    mood = mood_at(seat, own_time(seat, house), players.room_of(player), house)
    players.add_player(edit pen, player, house.night.exchange, house.phase, mood)
  }

  for resident in Resident.all {
    floor = resident.room.floor_at(resident.x)
    pen.move_to(floor, scale: resident.scale)
    time = own_time(floor, house)
    feet = if resident == :mouse { floor + cellar.mouse_offset(time) } else { floor }
    add_resident(edit pen, resident, mood_at(feet, time, resident.room, house), house.blaze())
  }

  pen
}

fn add_resident(edit pen: Sketch, resident: Resident, mood: Mood, blaze: F32) {
  match resident {
    :knitter => top_floor.add_knitter(edit pen, mood)
    :cat => top_floor.add_cat(edit pen, mood)
    :stargazer => top_floor.add_stargazer(edit pen, mood)
    :sleeper => top_floor.add_sleeper(edit pen, mood)
    :father => middle_floor.add_father(edit pen, mood)
    :cellist => middle_floor.add_cellist(edit pen, mood)
    :tea_drinker => middle_floor.add_tea_drinker(edit pen, mood)
    :nobody => middle_floor.add_vacant_flat(edit pen)
    :children => ground_floor.add_children(edit pen, mood)
    :dancers => ground_floor.add_dancers(edit pen, mood)
    :reader => ground_floor.add_reader(edit pen, mood)
    :caretaker => cellar.add_caretaker(edit pen, mood, blaze)
    :mouse => cellar.add_mouse(edit pen, mood)
  }
}

// Each has a clock of their own, so that they don't all blink and shiver together.
fn own_time(home: Vec2, house: World) -> F32 { house.time() + home.x + home.y * 3 }

fn mood_at(floor: Vec2, time: F32, room: Room, house: World) -> Mood {
  var alertness: F32 = 0
  for joint in pipework.brackets {
    if room.area().contains(place_of(joint)) {
      alertness =
        max(alertness, smoothstep(45, 22, house.skin.patches[joint].quiet_ticks + house.phase))
    }
  }

  from_hand = house.hand.map(hand => (hand.touch.at - floor + vec2(0, 6)).length()) else 99
  Mood { time, comfort: max(smoothstep(10, 6, from_hand), house.heating_at(floor)), alertness }
}
