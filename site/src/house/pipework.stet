// The house's heating pipes, and the brackets on them from which the ferns grow.
import shading { Vec2, vec2 }
import ../rules/plumbing { Plumbing, Point, Route }
import ../rules/warmth { distance_to_line }

// The copper main wanders from Vera's chair to Osip's.
const main_pipe: List<(Int, Int)> = [
  (28, 30), (28, 42), (68, 42), (68, 20), (114, 20), (114, 42),
  (92, 42), (92, 64), (104, 64), (104, 86), (132, 86), (132, 74),
]

// Each of these ends at a radiator. The last is in the vacant flat.
pub const feeds: List<List<(Int, Int)>> = [
  [(28, 30), (28, 20), (16, 20), (16, 34)],
  [(68, 20), (56, 20), (56, 34)],
  [(114, 20), (144, 20), (144, 34)],
  [(28, 42), (16, 42), (16, 56)],
  [(46, 42), (46, 56)],
  [(114, 42), (114, 56)],
  [(104, 86), (46, 86), (46, 64), (68, 64), (68, 78)],
  [(46, 64), (16, 64), (16, 78)],
  [(132, 74), (132, 64), (144, 64), (144, 78)],
  [(128, 42), (144, 42), (144, 56)],
]

// Each of these ends at a stopcock that doesn't turn.
pub const dead_ends: List<List<(Int, Int)>> = [
  [(68, 42), (76, 42), (76, 48)],
  [(92, 64), (76, 64), (76, 70)],
  [(46, 86), (20, 86), (20, 92)],
]

// This leads to the vacant flat's feed, through the one stopcock that does turn.
const vacant_branch: List<(Int, Int)> = [(114, 42), (128, 42)]

pub const pipes: Plumbing = lay_pipes()

pub const stopcock: Int = pipes.stopcock else panic("there's no stopcock")

// How sound spreads from each Neighbor's chair.
pub const routes: [Route; 2] = [Route(pipes, joint_at(28, 30)), Route(pipes, joint_at(132, 74))]

// The joints that a message has to pass.
pub const main_joints: List<Int> = routes[0].path_from(routes[1].source)

pub const is_main_link: List<Bool> =
  pipes.links.map(((a, b)) => main_joints.has(a) and main_joints.has(b))

pub const brackets: List<Int> = [
  (22, 20), (68, 26), (80, 20), (98, 20), (128, 20),
  (24, 42), (54, 42), (76, 44), (108, 42), (136, 42),
  (26, 64), (46, 68), (80, 64), (98, 64), (138, 64),
  (32, 86), (84, 86), (124, 86),
].map(((x, y)) => joint_at(x, y))

const are_chairs_connected: Bool = routes[0].source != routes[1].source and routes.all(route => {
  route.plumbing == pipes and routes.all(other => route.always_reaches(other.source))
})

// Both routes follow the pipes that are drawn, and each leads to the other player's chair without
// passing the stopcock.
pub proof fn chairs_are_connected() { claim are_chairs_connected }

fn lay_pipes() -> Plumbing {
  var laid = Plumbing {}
  laid.lay(main_pipe)
  for corners in feeds + dead_ends + [vacant_branch] { laid.lay(corners) }
  laid.stopcock = laid.joint_at(Point { x: 124, y: 42 })
  laid
}

pub fn joint_at(x: Int, y: Int) -> Int { pipes.joint_at(Point { x, y }) }

pub fn place_of(joint: Int) -> Vec2 { vec2(F32(pipes.joints[joint].x), F32(pipes.joints[joint].y)) }

// Half of the width at which a length of pipe is drawn.
pub fn radius_of(link: Int) -> F32 {
  if is_main_link[link] { 0.56 } else { 0.36 }
}

pub fn is_on_pipe(point: Vec2) -> Bool {
  for link, (a, b) in pipes.links {
    if distance_to_line(point, place_of(a), place_of(b)) <= radius_of(link) { return true }
  }

  false
}

// Whether a click here turns the stopcock.
pub fn is_near_stopcock(point: Vec2) -> Bool { (point - place_of(stopcock)).length() <= 4 }
