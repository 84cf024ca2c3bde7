// The last passes, which make bright things glow and fit the light to the screen.
import graphics { Frame, Texture }
import shading { Rgb, Vec2, black, exp, smoothstep, transparent, vec2 }

const glow_height = 240

pub fn develop(take frame: Frame, exposure: Texture) {
  aspect = F32(frame.width) / F32(frame.height)
  width = (aspect * glow_height).to_int_clamped(1, 2048)
  highlights = frame.render_to_texture(
    2 * width,
    2 * glow_height,
    transparent,
    (edit pass) => pass.fill(pixel => {
      color = pixel.sample(exposure, pixel.uv).rgb()
      color * smoothstep(1.4, 5, color.r + color.g + color.b)
    }),
  )
  smeared = blur(edit frame, highlights, width, vec2(1 / aspect, 0))
  glow = blur(edit frame, smeared, width, vec2(0, 1))

  frame.render_to_screen(black, (edit pass) => pass.fill(pixel => {
    light = pixel.sample(exposure, pixel.uv).rgb() + pixel.sample(glow, pixel.uv).rgb() * 0.7
    light.map(amount => 1 - exp(amount * -1.35))
  }))
}

fn blur(edit frame: Frame, source: Texture, width: graphics.Extent, toward: Vec2) -> Texture {
  frame.render_to_texture(width, glow_height, transparent, (edit pass) => pass.fill(pixel => {
    var sum: Rgb = black
    for k in -5..=5 {
      offset = F32(k)
      sum += source.sample(pixel.uv + toward * (offset / glow_height)).rgb() * (6 - offset.abs())
    }

    sum / 36
  }))
}
