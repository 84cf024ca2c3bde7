// The visitor's warm hand.
import shading { Vec2 }
import ../rules/warmth { Warmth }
import ./pipework { joint_near, place_of }

const fingertip_radius = 2.2
const palm_radius = 4.5
const grasping_reach = 2.6

// What the pointer is doing. `size` is 1 for a whole hand, and less when the view is zoomed in.
pub data Touch { at: Vec2, is_pressed: Bool, size: F32 = 1 }

// `grip` is the joint that the hand is closed around.
pub data Hand { touch: Touch, warmth: Warmth, grip: Int? }

pub fn Hand.new(touch: Touch, before: Hand?) -> Hand {
  radius = touch.size * (if touch.is_pressed { palm_radius } else { fingertip_radius })
  Hand {
    touch,
    warmth: Warmth { from: before?.touch.at else touch.at, to: touch.at, radius },
    grip: if touch.is_pressed { grip_at(touch.at, before?.grip) } else { none },
  }
}

// A grip outlasts a little trembling, since a knock could slip by while it changed joints.
fn grip_at(point: Vec2, before: Int?) -> Int? {
  if before is some(joint) and (place_of(joint) - point).length() < grasping_reach + 1 {
    return joint
  }

  joint_near(point, grasping_reach)
}
