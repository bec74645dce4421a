// The chalk trails that players leave. They build up in a layer that fades from frame to frame. Its
// alpha is the amount of chalk, and its color is the sum of the colors that went into that.
import graphics { Frame, Sampler, Texture }
import shading { Quad, Rgb, Rgba, Vec2, abs, exp, saturate, smoothstep, vec2 }
import ./figures { Figure, Figures }
import ./lens { Lens }
import ./quads

// A trail fades to about a third in this long.
const fade_seconds: F32 = 0.9

// The layer's smaller copies are what `dust` is made from.
const with_blurs = Sampler { repeats: false, srgb: false, most_mipmaps: 7 }

// Adds what the players drew in the last `seconds`. The old layer was drawn through `last_lens`, so
// it's moved to stay on the same ground.
pub fn update(
  edit frame: Frame,
  players: Figures,
  lens: Lens,
  last_lens: Lens,
  seconds: F32,
) -> Texture {
  // The layer has only three digits, so a smaller fade than this would be rounded away.
  fade = min(exp(-seconds / fade_seconds), 0.997)

  // Zooming in blurs the old chalk, so that's partly rubbed out.
  kept = fade * min(last_lens.pixels_per_meter() / lens.pixels_per_meter(), 1)
  frame.render_to_persistent_texture(
    0,
    frame.width,
    frame.height,
    sampler: with_blurs,
    (edit pass, before) => {
      pass.fill_with_alpha(:replace, pixel => {
        uv = last_lens.to_picture(lens.to_yard(vec2(pixel.x, pixel.y))) / last_lens.size
        was_in_view = 0 <= uv.x <= 1 and 0 <= uv.y <= 1
        before.sample(uv) * (if was_in_view { kept } else { 0 })
      })

      quads.draw(
        edit pass,
        players,
        :sum,
        figure => stroke(figure, lens, seconds),
        (spot, figure) => mark(spot, figure, lens, seconds),
      )
    },
  )
}

// Half the width of a stroke, in pixels.
fn stroke_radius(lens: Lens) -> F32 { max(lens.pixels_per_meter() * 0.05, 1) }

fn stroke(figure: Figure, lens: Lens, seconds: F32) -> Quad {
  travel = figure.velocity * seconds
  forward = (travel + vec2(0.0001, 0)).normalize_or_zero()
  Quad {
    center: figure.at - travel / 2,
    across: travel / 2 + forward * (stroke_radius(lens) / 2),
    down: forward.perpendicular() * stroke_radius(lens),
  }
}

// Strokes overlap at their ends, so a short one is fainter. A player who stands still scuffs the
// ground a little, and one who sprints hardly touches it.
fn mark(spot: Vec2, figure: Figure, lens: Lens, seconds: F32) -> Rgba {
  scale = lens.pixels_per_meter()
  speed = figure.velocity.length() / scale
  travel = speed * scale * seconds
  pressure = min(scale * 0.07, 0.9) / (1 + speed * 0.3)
  amount = pressure * (travel + scale * seconds * 0.5) / (travel + stroke_radius(lens))
  figure.color.opaque() * (amount * figure.boldness * (1 - abs(spot.y)))
}

// Thin chalk only catches the high points of the asphalt, and thick chalk pales toward white.
pub fn over(ground: Rgb, layer: Rgba, roughness: F32) -> Rgb {
  color = layer.rgb() / max(layer.a, 0.0001)
  cover = 1 - exp(-layer.a * (0.3 + roughness * 0.9))
  ground.mix(color.mix(shading.white, saturate(layer.a / 30) * 0.6), cover * 0.92)
}

// A haze of dust hangs around thick chalk. Each sample is from a blurrier copy of the layer, and
// they're scattered so that its squares don't show.
pub fn dust(layer: Texture, uv: Vec2, lens: Lens) -> Rgb {
  var sum = shading.transparent
  for k in 0..6 {
    pixels = lens.mark_pixels() * (5 + F32(k) * 3)
    offset = shading.direction(F32(k) * 2.4) * (pixels * 0.4) / lens.size
    sum += layer.sample(uv + offset, shading.log2(pixels)) / 6
  }

  sum.rgb() * (0.1 / (1 + sum.a * 0.7))
}
