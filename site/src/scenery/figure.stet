// A person in profile, wrapped up against the cold. Everyone in the house is drawn by this.
import shading { Vec2, direction, fract, saturate, sin, smoothstep, vec2 }
import ../draw/sketch { Sketch, sides }

pub type Headwear = bare | bun | bobble_hat | fur_hat | nightcap | flat_cap

pub data Look {
  coat: u32,
  wool: u32,
  skin: u32 = 0xf0c0a0,
  hair: u32 = 0x4a3028,
  headwear: Headwear = :bare,
  has_beard: Bool = false,
}

// `gaze` is how far above level the face is turned, in radians.
pub data Pose {
  hip: Vec2 = vec2(0, 4.9),
  neck: Vec2 = vec2(0, 9),
  near_hand: Vec2,
  far_hand: Vec2,
  near_foot: Vec2 = vec2(0.5, 0.4),
  far_foot: Vec2 = vec2(-0.5, 0.4),
  gaze: F32 = 0,
  has_eyes_shut: Bool = false,
}

// `comfort` rises to 1 as the visitor's hand comes near, and `alertness` while knocks are passing.
pub data Mood { time: F32, comfort: F32, alertness: F32 }

const ink = 0x241c24

pub fn seated(near_hand: Vec2, far_hand: Vec2, lean: F32 = 0.3) -> Pose {
  Pose {
    hip: vec2(0, 3.9),
    neck: vec2(lean, 7.7),
    near_hand,
    far_hand,
    near_foot: vec2(2.2, 0.4),
    far_foot: vec2(2.9, 0.4),
  }
}

// `stride` goes round once for each two steps.
pub fn Pose.walking(self, stride: F32) -> Pose {
  step = direction(-stride) * vec2(1.1, 0.45)
  Pose {
    ..self,
    near_foot: vec2(step.x, 0.4 + max(step.y, 0)),
    far_foot: vec2(-step.x, 0.4 + max(-step.y, 0)),
  }
}

pub fn add_person(edit pen: Sketch, look: Look, pose: Pose, mood: Mood) {
  fit_of_shivers = smoothstep(0.6, 0.9, sin(mood.time * 0.7)) * (1 - mood.comfort)
  neck = pose.neck + vec2(sin(mood.time * 45) * 0.09 * fit_of_shivers, sin(mood.time * 1.6) * 0.06)
  shoulder = neck.mix(pose.hip, 0.2)

  // A shadow on the wall sets the figure off from the frost behind it.
  pen.puff(neck, 6, 0x080810, 0.6)
  add_arm(edit pen, look, shoulder, pose.far_hand)
  add_leg(edit pen, pose.hip, pose.far_foot, 0x383444)
  add_leg(edit pen, pose.hip, pose.near_foot, 0x4c4858)
  pen.limb(neck.mix(pose.hip, 0.25), pose.hip.mix(neck, 0.12), 1.3, 1.65, look.coat)
  add_head(edit pen, look, neck + vec2(0.25, 1.45), pose.gaze, pose.has_eyes_shut, mood)
  pen.line([neck + vec2(0.9, 0), neck - vec2(0.8, 0), neck - vec2(1.5, 2.2)], 0.48, look.wool)
  add_arm(edit pen, look, shoulder, pose.near_hand)
}

fn add_arm(edit pen: Sketch, look: Look, shoulder: Vec2, hand: Vec2) {
  elbow = hinge(hand, shoulder, 2.1)
  pen.limb(shoulder, elbow, 0.62, 0.52, look.coat)
  pen.limb(elbow, hand, 0.52, 0.42, look.coat)
  pen.dot(hand, 0.5, look.skin)
}

fn add_leg(edit pen: Sketch, hip: Vec2, foot: Vec2, color: u32) {
  knee = hinge(hip, foot, 2.35)
  pen.limb(knee, foot, 0.6, 0.42, color)
  pen.limb(hip, knee, 0.85, 0.62, color)
  pen.limb(foot, foot + vec2(0.9, -0.05), 0.45, 0.36, 0x8a5a44)
}

// Where two bones of this length meet, to the left of the way from one end to the other.
fn hinge(from: Vec2, to: Vec2, bone: F32) -> Vec2 {
  half = (to - from) / 2
  from
    + half
    + half.perpendicular().normalize_or_zero() * max(bone * bone - half.length_squared(), 0).sqrt()
}

pub fn add_head(
  edit pen: Sketch,
  look: Look,
  center: Vec2,
  gaze: F32,
  has_eyes_shut: Bool,
  mood: Mood,
) {
  head = Head { center, tilt: direction(gaze + mood.alertness * 0.45) }
  pen.dot(head.at(-0.25, 0.15), 1.55, look.hair)
  pen.dot(head.at(0.25, -0.15), 1.25, look.skin)
  if look.has_beard {
    pen.limb(head.at(0.5, -1), head.at(1.1, -1.8), 0.75, 0.35, look.hair)
  }

  pen.dot(head.at(1.48, -0.2), 0.33, 0xe88878)
  pen.puff(head.at(0.45, -0.45), 0.55, 0xff6050, 0.12 + mood.comfort * 0.7)

  is_blinking = fract(mood.time * 0.27) < 0.04 or mood.comfort > 0.6
  if is_blinking or (has_eyes_shut and mood.alertness < 0.5) {
    pen.line([head.at(0.6, 0.12), head.at(1.05, 0.1)], 0.07, ink)
  } else {
    pen.dot(head.at(0.88, 0.17), 0.17, ink)
  }

  add_headwear(edit pen, look, head)
  add_vapor(edit pen, head.at(1.7, -0.7), vec2(2.2, 1), mood.time * 0.26, 0.3 * (1 - mood.comfort))
  add_heart(edit pen, center + vec2(0, 2.6), mood)
}

data Head { center: Vec2, tilt: Vec2 }

fn Head.at(self, x: F32, y: F32) -> Vec2 { @center + vec2(x, y).rotate(@tilt) }

fn add_headwear(edit pen: Sketch, look: Look, head: Head) {
  match look.headwear {
    :bare => pen.limb(head.at(-0.3, 1.1), head.at(1.1, 0.95), 0.7, 0.3, look.hair)
    :bun => pen.dot(head.at(-1.2, 1.5), 0.8, look.hair)
    :bobble_hat => {
      pen.limb(head.at(-0.6, 1.35), head.at(0.25, 1.45), 0.9, 0.9, look.wool)
      pen.line([head.at(-1.5, 0.6), head.at(1.15, 0.95)], 0.38, look.wool)
      pen.dot(head.at(-0.4, 2.6), 0.5, 0xf0e8e0)
    }
    :fur_hat => {
      pen.line([head.at(-0.9, 1.35), head.at(0.7, 1.5)], 0.9, 0x8a6448)
      pen.line([head.at(-0.7, 0.7), head.at(-0.6, -0.5)], 0.6, 0x8a6448)
    }
    :nightcap => {
      pen.limb(head.at(-0.1, 1.4), head.at(-2.6, 1.5), 1.05, 0.2, look.wool)
      pen.dot(head.at(-2.8, 1.1), 0.4, 0xf0e8e0)
    }
    :flat_cap => pen.limb(head.at(-0.8, 1.25), head.at(1.8, 0.85), 0.8, 0.18, look.wool)
  }
}

// Breath or steam, which drifts away once for each whole number that `cycle` passes.
pub fn add_vapor(edit pen: Sketch, from: Vec2, drift: Vec2, cycle: F32, opacity: F32) {
  for k in 0..3 {
    age = saturate(fract(cycle) * 1.5 - F32(k) * 0.2)
    pen.puff(from + drift * age, 0.5 + age * 1.1, 0xd8e4ff, opacity * age * (1 - age) * 4)
  }
}

pub fn add_heart(edit pen: Sketch, from: Vec2, mood: Mood) {
  if mood.comfort == 0 { return }
  age = fract(mood.time * 0.5)
  tip = from + vec2(sin(age * 6) * 0.4, age * 2.5)
  for side in sides {
    pen.limb(tip, tip + vec2(side * 0.4, 0.85), 0.08, 0.5, 0xff5868)
  }

  pen.shine(2.5, mood.comfort * min(age * (1 - age) * 6, 1), count: 2)
}
