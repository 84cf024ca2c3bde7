import ./plumbing { Plumbing, Route }

// The neighbors are at the two ends of one pipe, whose joints are numbered 0 to 10. Joints 11 and
// 12 are a stray piece.
pub fn short_routes() -> [Route; 2] {
  var pipes = Plumbing {}
  pipes.lay([(0, 0), (20, 0)])
  pipes.lay([(22, 0), (24, 0)])
  [Route(pipes, 0), Route(pipes, 10)]
}
