import shading { vec2 }
import ../landmarks { joint_under, on_mend, on_stopcock }
import ./hand { pressed }

test "a hand finds the nearest joint, if it's in reach" {
  expect grippable_near(vec2(50.6, 43), 2) == joint_at(50, 42)
  expect grippable_near(vec2(56, 50), 2) is none
}

test "a hand grips on either side of the mend, and a slide over it only has the vacant flat's side" {
  expect pressed(125.5, 42).grip == joint_under(on_stopcock)
    and pressed(126, 42).grip == joint_at(128, 42)
  expect pressed(110, 42, before: pressed(128, 42)).slide
    == [joint_at(128, 42), joint_under(on_mend)]
  expect pressed(110, 42, before: pressed(on_stopcock.x, on_stopcock.y)).slide.size == 8
}
