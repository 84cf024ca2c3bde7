// Whether the page can draw. Each GPU that it's given has a number, since one can be lost and
// replaced between two frames, and what was made on the old one is then gone.
pub type GpuState =
  | sought         // The browser hasn't answered yet.
  | missing        // It has never had one to give.
  | working(Int)   // It has one, and the picture isn't lost.
  | lost           // It has taken one away, and has given no other.
  | replaced(Int)  // It has given another, but the picture is lost until that has drawn a frame.

// The number of the GPU that the page has now.
pub fn GpuState.number(self) -> Int? {
  match self {
    :working(number) | :replaced(number) => number
    :sought | :missing | :lost => none
  }
}
