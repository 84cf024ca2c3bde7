// Pipes, as short straight lengths between joints, and the route that sound takes through them.

// The length of pipe from one joint to the next, which is how far a knock goes in a tick.
pub const link_length = 2

pub data Point { x: Int, y: Int }

// A joint is known by its position in `joints`, and each link is a pipe between two of them.
// Sound always reaches the joint that has the `stopcock`, but only goes on from it while it's open.
pub data Plumbing { joints: List<Point> = [], links: List<(Int, Int)> = [], stopcock: Int? = none }

// Lays a pipe through these corners. It's joined to any pipe that it meets.
pub fn Plumbing.lay(edit self, corners: [(Int, Int)]) {
  for k in 1..corners.size {
    ((x, y), (end_x, end_y)) = (corners[k - 1], corners[k])
    count = ((end_x - x).abs() + (end_y - y).abs()) / link_length
    var last = @add_joint(Point { x, y })
    for step in 1..=count {
      next =
        @add_joint(Point { x: x + (end_x - x) * step / count, y: y + (end_y - y) * step / count })
      @links.push((last, next))
      last = next
    }
  }
}

fn Plumbing.add_joint(edit self, point: Point) -> Int {
  @joints.push_unique(point)
  @joint_at(point)
}

pub fn Plumbing.joint_at(self, point: Point) -> Int {
  @joints.find(point) else panic("no pipe passes through ({point.x}, {point.y})")
}

pub fn Plumbing.are_linked(self, a: Int, b: Int) -> Bool {
  @links.has((a, b)) or @links.has((b, a))
}

// Sound comes to a joint `from` a neighbor, after crossing `distance` links in all.
pub data Approach { from: Int, distance: Int, is_past_stopcock: Bool = false }

// How sound gets from the source to each joint. Following the approaches back always leads along
// real links to the source, so a joint that's cut off from it has none.
pub type Route {
  pub readonly plumbing: Plumbing,
  pub readonly source: Int,
  pub readonly approaches: List<Approach?>,
}
  claim @approaches.size == @plumbing.joints.size
  claim 0 <= @source < @approaches.size and @approaches[@source]?.distance == 0
  claim @approaches[@source]?.is_past_stopcock == false
  claim every joint in 0..@approaches.size {
    if joint != @source and @approaches[joint] is some(approach) {
      approach.distance > 0
        and 0 <= approach.from < @approaches.size
        and @plumbing.are_linked(approach.from, joint)
        and @approaches[approach.from]?.distance == approach.distance - 1
        and approach.is_past_stopcock
          == (approach.from == @plumbing.stopcock
            or @approaches[approach.from]?.is_past_stopcock == true)
    }
  }

pub spec fn Route.reaches(self, joint: Int) -> Bool { @approaches.get(joint) is some(some(_)) }

// Whether sound gets to a joint even while the stopcock is shut.
pub fn Route.always_reaches(self, joint: Int) -> Bool {
  @approaches.get(joint) is some(some(approach)) and not approach.is_past_stopcock
}

pub fn Route.new(plumbing: Plumbing, source: Int) -> Route {
  claim result.source == source and result.plumbing == plumbing

  // It never stops halfway along a link, so it covers all the pipe that's connected to the source.
  claim every link in plumbing.links { result.reaches(link.0) == result.reaches(link.1) }

  var approaches: List<Approach?> = List.filled(plumbing.joints.size, none)
  approaches[source] = Approach { from: source, distance: 0 }
  var route = Route { plumbing, source, approaches }, has_grown = true
  while has_grown {
    has_grown = false
    for (a, b) in plumbing.links {
      if route.extend(a, b) or route.extend(b, a) { has_grown = true }
    }
  }

  route
}

// Carries the route across a link, and returns whether that reached a new joint.
fn Route.extend(edit self, from: Int, to: Int) -> Bool {
  proved require @plumbing.are_linked(from, to)

  approach = @approaches[from] else return false
  if @approaches[to] is not none { return false }
  is_past_stopcock = approach.is_past_stopcock or from == @plumbing.stopcock
  @approaches[to] = Approach { from, distance: approach.distance + 1, is_past_stopcock }
  true
}

// The joints from this one back to the source. It's empty if they aren't connected.
pub fn Route.path_from(self, joint: Int) -> List<Int> {
  claim result.is_empty() or result[0] == joint

  var path = List<Int>(), at = joint
  while @approaches[at] is some(approach) {
    path.push(at)
    if at == @source { break }
    at = approach.from
  }

  path
}

// The joints from one to another, with both ends. It's empty unless the route reaches both.
pub fn Route.path_between(self, first: Int, last: Int) -> List<Int> {
  claim if first == last {
    every joint in result { joint == first }
  }

  (there, back) = (@path_from(first), @path_from(last))
  fork = there.find_where(joint => back.has(joint)) else return []
  there[..fork + 1] + back.filter(joint => not there.has(joint)).reversed()
}
