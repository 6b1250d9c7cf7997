// The last passes of a frame. They make bright things glow, and dim all but one copy of the world.
import graphics { Frame, Texture }
import shading { Rgb, Vec2, black, exp, gray, mix, rgb, smoothstep, transparent, vec2 }
import ./viewport { Viewport }

// The glow is worked out in a picture that's this high, whatever the canvas's size.
const glow_rows = 200
const blur_reach = 5

pub fn show(take frame: Frame, scene: Texture, view: Viewport) {
  columns = (glow_rows * frame.width / frame.height).clamp(1, 4 * glow_rows)
  texel = vec2(1 / F32(columns), 1 / F32(glow_rows))
  small = frame.render_to_texture(
    columns,
    glow_rows,
    transparent,
    (edit pass) => pass.fill(pixel => highlights(shrunk(scene, pixel.uv, texel))),
  )
  wide = frame.render_to_texture(
    columns,
    glow_rows,
    transparent,
    (edit pass) => pass.fill(pixel => blurred(small, pixel.uv, texel * vec2(1.5, 0))),
  )
  glow = frame.render_to_texture(
    columns,
    glow_rows,
    transparent,
    (edit pass) => pass.fill(pixel => blurred(wide, pixel.uv, texel * vec2(0, 1.5))),
  )

  frame.render_to_screen(black, (edit pass) => pass.fill(pixel => {
    light = scene.sample(pixel.uv).rgb() + glow.sample(pixel.uv).rgb() * 0.3
    overflow_to_white(light) * spotlight((pixel.uv - 0.5) * view.size, view)
  }))
}

fn shrunk(scene: Texture, uv: Vec2, texel: Vec2) -> Rgb {
  (rising, falling) = (texel * vec2(0.25, -0.25), texel * 0.25)
  (
    scene.sample(uv + rising)
      + scene.sample(uv - rising)
      + scene.sample(uv + falling)
      + scene.sample(uv - falling)
  ).rgb() / 4
}

// Dim things don't glow, or the whole floor would be hazy.
fn highlights(light: Rgb) -> Rgb {
  light * smoothstep(0.1, 1.4, max(light.r, max(light.g, light.b)))
}

fn blurred(picture: Texture, uv: Vec2, stride: Vec2) -> Rgb {
  var sum = black, weights: F32 = 0
  for k in -blur_reach..=blur_reach {
    weight = exp(-F32(k * k) / 10)
    sum += picture.sample(uv + stride * F32(k)).rgb() * weight
    weights += weight
  }

  sum / weights
}

// A color that's too bright for the screen turns pale, as a hot wire does.
fn overflow_to_white(light: Rgb) -> Rgb {
  light + gray(max(max(light.r, max(light.g, light.b)) - 1, 0) * 0.1)
}

// The bright rectangle is exactly one grid in size, and stays put while the world slides under it.
fn spotlight(from_center: Vec2, view: Viewport) -> F32 {
  beyond = (from_center.abs() - view.period / 2).max(Vec2.zero()).length() / view.period.y
  mix(1, 0.24, smoothstep(0.002, 0.012, beyond)) * mix(1, 0.35, smoothstep(0, 0.3, beyond))
}
