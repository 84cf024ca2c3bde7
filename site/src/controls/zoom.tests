// What the hand holds in a view that has been zoomed.
import shading { vec2 }
import extra/gestures { Motion }
import ../helpers { pixel_of, usual_window }
import ../house/pipework
import ../landmarks { beside_ferns, joint_under, on_mend, on_stopcock }
import ../world { World }
import ./sitting { Sitting, melted_ribs }

test "a mouse that keeps still lets go of its joint as soon as the view has moved that away" {
  var visit = Sitting { house: World(3) }
  (before, under) = (pipework.joint_at(98, 20), joint_under(beside_ferns))
  visit.input.press(visit.mouse(beside_ferns, 0.5))
  while not visit.house.night.exchange.signal.is_ringing(before) { visit.wait(1) }
  tick = visit.house.night.now
  (x, y) = pixel_of(vec2(120, 20))
  visit.input.shift_view(Motion { x, y, scale: 2.0 }, usual_window)
  while visit.house.night.now == tick { visit.wait(1) }
  expect visit.house.hand?.grip == pipework.joint_at(110, 20)
  expect visit.house.night.exchange.signal.is_ringing(under)
}

test "at full zoom, a press on a fern below the copper melts it, and the move arrives" {
  var visit = Sitting { house: World(3) }
  (is_zoomed, y) = each((true, 22.4), (true, 21.5), (false, 22.4))
  if is_zoomed { visit.zoom_in_on(beside_ferns) }
  visit.input.press(visit.mouse_over(vec2(98, F32(y))))
  while visit.house.night.message() == 4 {
    visit.wait(visit.frame_gap)
    expect (visit.house.hand?.grip is none) == is_zoomed
  }

  talk = visit.house.night.exchange
  expect melted_ribs(visit.house).has(true)
    and talk.purpose == if is_zoomed { :move } else { :question }
  expect talk.turns().last()?.notation() == if is_zoomed { "d2–d4" } else { "Ng8–f6" }
}

test "at full zoom, a press on the copper's edge muffles the move, and a drag off it lets go" {
  var visit = Sitting { house: World(3) }
  visit.zoom_in_on(beside_ferns)
  visit.input.press(visit.mouse_over(vec2(99, 20.5)))
  while visit.house.night.message() == 4 { visit.wait(100) }
  expect visit.house.night.exchange.purpose == :question
  visit.input.move(visit.mouse_over(vec2(99, 22.4)))
  visit.wait(visit.frame_gap)
  expect visit.house.hand?.touch.is_pressed == true and visit.house.hand?.grip is none
}

test "at full zoom, a press on the mend in the vacant flat's pipe takes hold" {
  var visit = Sitting { house: World(3) }
  visit.zoom_in_on(on_stopcock)
  visit.input.press(visit.mouse_over(on_mend))
  visit.wait(visit.frame_gap)
  expect visit.house.hand?.grip is some(joint)
    and (pipework.place_of(joint) - on_mend).length() == 2
}
