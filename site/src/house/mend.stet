// The mend is the joint just past the vacant flat's stopcock. Knocks cross it like any other, but
// the hand treats it as a gap in the pipe, in the two ways below.
//
// That's because it was a gap until the stopcock could turn, and a night in which that's never
// turned has to keep the knocks and ferns that it had then, whatever the hand does. world.tests has
// a record of such nights, which would change without either rule.
import shading { Vec2 }
import ./pipework { joint_at, pipes, place_of, routes }

const mend: Int = joint_at(126, 42)

const grippable: List<Int> =
  List.filled_by(pipes.joints.size, joint => joint).filter(joint => joint != mend)

// The hand grips on either side of the mend, and never on it. This is the nearest other joint, if
// that's in reach.
pub fn grippable_near(point: Vec2, reach: F32) -> Int? {
  nearest = try grippable.min_by(joint => (place_of(joint) - point).length())
  if (place_of(nearest) - point).length() <= reach { nearest } else { none }
}

// A slide that crosses the mend muffles only that and the vacant flat's side of it. Any other
// muffles its whole path.
pub fn muffled_part(path: [Int]) -> List<Int> {
  claim every joint in result { path.has(joint) }

  in_flat = path.filter(joint => not routes[0].always_reaches(joint))
  if in_flat.is_empty() { path } else { in_flat }
}
