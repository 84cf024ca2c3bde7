// The places and the nights that the tests name. They're written out here, and not taken from the
// code, so that a test notices if one of them moves.
import shading { Vec2, vec2 }
import ./house/pipework

// These are brackets, by their position among a night's spots.
pub const near_vera = 0
pub const stargazer = 3
pub const sleeper = 4
pub const cellist = 6
pub const vacant = 9
pub const bathroom = 13
pub const near_osip = 17

pub const on_stopcock: Vec2 = vec2(124, 42)
pub const on_mend: Vec2 = vec2(126, 42)

// These are on the copper. The second is just past the stargazer's bracket.
pub const on_main_pipe: Vec2 = vec2(56, 42)
pub const beside_ferns: Vec2 = vec2(100, 20)
pub const beside_bathtub: Vec2 = vec2(104, 75)

// The middle of the square a1, on Vera's board and on Osip's.
pub const a1_squares: [Vec2; 2] = [vec2(34.35, 33.25), vec2(112.35, 77.25)]

// On this night the game is a fool's mate, which is over just as the visitor comes in.
pub const fools_night = 1248

pub fn joint_under(place: Vec2) -> Int {
  pipework.joint_at(place.x.to_int_clamped(), place.y.to_int_clamped())
}

// Turns two generated numbers into a point of the house.
pub fn indoors(x: u8, y: u8) -> Vec2 { vec2(12 + F32(x % 136), 16 + F32(y % 82)) }
