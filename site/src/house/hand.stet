// The visitor's warm hand.
import shading { Vec2 }
import ../rules/warmth { Warmth, distance_to_line }
import ./mend { grippable_near }
import ./pipework { is_on_pipe, main_joints, place_of }

const fingertip_radius = 2.2
pub const palm_radius = 4.5
const grasping_reach = 2.6

// What the pointer is doing. `size` is 1 for a whole hand, and less when the view is zoomed in.
// Touches have the same `stroke` if the pointer was rubbed from one to the next, and didn't jump.
pub data Touch { at: Vec2, is_pressed: Bool, size: F32 = 1, stroke: Int = 0 } where 0 <= size <= 1

// `grip` is the joint that the hand is closed around, and `slide` has those that it has just slid
// along to get there.
pub type Hand {
  pub readonly touch: Touch,
  pub readonly warmth: Warmth,
  pub readonly grip: Int?,
  pub readonly slide: List<Int>,
}
  // The grip has settled, so it won't change until the touch does.
  claim @grip == if @touch.is_pressed { grip_at(@touch, @grip) } else { none }

pub fn Hand.new(touch: Touch, last: Hand?) -> Hand {
  // It grips only what it can reach, and slides only along pipe that was under its stroke.
  claim if result.grip is some(joint) { (place_of(joint) - touch.at).length() <= 3.6 }
  claim if result.grip is some(joint) and not is_on_pipe(touch.at) {
    (place_of(joint) - touch.at).length() <= 2.6 * touch.size + touch.size
  }

  claim every joint in result.slide {
    last is some(was)
      and (joint == was.grip
        or joint == result.grip
        or distance_to_line(place_of(joint), was.touch.at, touch.at) < result.warmth.radius)
  }

  claim if touch.is_pressed { result.warmth.radius == touch.size * 4.5 }
  claim if last?.touch.stroke != touch.stroke { result.slide.is_empty() }

  // If it keeps still, it keeps its grip and slides nowhere.
  claim if identical(last?.touch, some(touch)) {
    result.grip == last?.grip and every joint in result.slide { joint == result.grip }
  }

  before = if last?.touch.stroke == touch.stroke { last } else { none }
  radius = touch.size * (if touch.is_pressed { palm_radius } else { fingertip_radius })
  swept = Warmth { from: before?.touch.at else touch.at, to: touch.at, radius }
  grip = if touch.is_pressed { grip_at(touch, before?.grip) } else { none }
  Hand { touch, warmth: swept, grip, slide: slide_between(before?.grip, grip, swept) }
}

// It's empty if the hand left the pipe on its way from one grip to the other.
fn slide_between(before: Int?, grip: Int?, swept: Warmth) -> List<Int> {
  claim if before == grip {
    every joint in result { joint == grip }
  }

  claim before is not none or result.is_empty()
  claim every joint in result {
    joint == before
      or joint == grip
      or distance_to_line(place_of(joint), swept.from, swept.to) < swept.radius
  }

  (some(first), some(last)) = (before, grip) else return []
  path = pipework.routes[0].path_between(first, last)
  stays_on = path.all(joint => {
    joint == first
      or joint == last
      or distance_to_line(place_of(joint), swept.from, swept.to) < swept.radius
  })

  if stays_on { mend.muffled_part(path) } else { [] }
}

// A grip outlasts a little trembling, so that the fist doesn't flicker between two joints. But a
// side pipe is given up as soon as the main is nearer.
fn grip_at(touch: Touch, before: Int?) -> Int? {
  claim if result is some(joint) {
    (place_of(joint) - touch.at).length() <= reach_of(touch) + touch.size
  }

  reach = reach_of(touch)
  nearest = grippable_near(touch.at, reach)
  joint = before else return nearest
  has_reached_main = nearest is some(next) and main_joints.has(next) and not main_joints.has(joint)
  is_trembling = (place_of(joint) - touch.at).length() < reach + touch.size
  if is_trembling and not has_reached_main { joint } else { nearest }
}

// The reach shrinks with the hand, but one that's on a pipe can always get to the nearest joint.
fn reach_of(touch: Touch) -> F32 {
  claim 0 <= result <= 2.6

  reach = grasping_reach * touch.size
  if not is_on_pipe(touch.at) { return reach }
  nearest = grippable_near(touch.at, grasping_reach) else return reach
  max(reach, (place_of(nearest) - touch.at).length())
}
