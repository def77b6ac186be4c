// Turns the scene's light into the picture on the screen, with a halo round whatever is brightest.
import graphics { Frame, Texture }
import shading { Rgb, Vec2, black, exp, smoothstep, transparent, vec2 }

// The halo is worked out at this height, whatever the screen's.
const halo_rows = 240
const blur_reach = 6

pub fn develop(take frame: Frame, light: Texture) {
  halo_columns = (halo_rows * frame.width / frame.height).clamp(1, 2048)
  texel = vec2(1 / F32(halo_columns), 1 / F32(halo_rows))
  bright = frame.render_to_texture(halo_columns, halo_rows, transparent, (edit pass) => {
    pass.fill(pixel => highlights(light, pixel.uv, texel))
  })

  smeared = frame.render_to_texture(halo_columns, halo_rows, transparent, (edit pass) => {
    pass.fill(pixel => blur(bright, pixel.uv, vec2(texel.x, 0)))
  })

  halo = frame.render_to_texture(halo_columns, halo_rows, transparent, (edit pass) => {
    pass.fill(pixel => blur(smeared, pixel.uv, vec2(0, texel.y)))
  })

  frame.render_to_screen(black, (edit pass) => {
    pass.fill(pixel => expose(light.sample(pixel.uv).rgb() + halo.sample(pixel.uv).rgb() * 0.8))
  })
}

// A thread is thinner than a texel of the halo, so this looks in several places to avoid flicker.
fn highlights(light: Texture, uv: Vec2, texel: Vec2) -> Rgb {
  var sum = black
  for row in 0..3 {
    for column in 0..3 {
      color = light.sample(uv + vec2(F32(column) - 1, F32(row) - 1) * texel / 3).rgb()
      sum += color * smoothstep(0.6, 2.4, max(color.r, max(color.g, color.b)))
    }
  }

  sum / 9
}

fn blur(picture: Texture, uv: Vec2, step: Vec2) -> Rgb {
  var sum = black, total: F32 = 0
  for tap in -blur_reach..=blur_reach {
    weight = exp(-F32(tap).abs() * 0.5)
    sum += picture.sample(uv + step * F32(tap)).rgb() * weight
    total += weight
  }

  sum / total
}

// Lets bright colors fade gently to white.
fn expose(light: Rgb) -> Rgb { light.map(amount => 1 - exp(-1.3 * amount)) }
