// Which part of the world the window shows.
import shading { Camera2d, Vec2 }
import ./draw/stage { picture }

// The whole picture is fitted into a window of this size.
pub fn camera(window: Vec2) -> Camera2d {
  size = window / min(window.x / picture.size.x, window.y / picture.size.y)
  Camera2d { top_left: picture.top_left + (picture.size - size) / 2, size }
}
