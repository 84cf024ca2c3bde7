// Moonlight everywhere, and a pool of warmer light around each lamp.
import gpu
import graphics { Frame, Texture }
import shading { Rgb, Vec2, noise, rgb, vec2 }
import ../house/rooms { Area }
import ./stage { picture, quad_over }

const moonlight: Rgb = rgb(0.24, 0.32, 0.54)
pub const candlelight: Rgb = rgb(1.7, 0.95, 0.32)
pub const firelight: Rgb = rgb(2.2, 0.95, 0.2)

// A lamp's light stays inside `area`, and is a quarter as bright at the distance `reach`.
pub data Lamp { at: Vec2, color: Rgb, reach: F32, area: Area }

pub fn render(edit frame: Frame, lamps: [Lamp], time: F32) -> Texture {
  frame.render_to_texture(312, 224, moonlight.opaque(), (edit pass) => {
    pass.camera = picture
    pass.draw_quads(
      gpu.Buffer.of(lamps),
      :add,
      lamp => quad_over(lamp.area),
      (pixel, lamp) => {
        flicker = 0.88 + noise(vec2(time * 5, lamp.area.center.x + lamp.area.center.y)) * 0.2
        falloff = 1 + (pixel.position_2d() - lamp.at).length_squared() / (lamp.reach * lamp.reach)
        (lamp.color * (flicker / (falloff * falloff))).opaque()
      },
    )
  })
}
