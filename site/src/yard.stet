// The playground itself. Places in it are in meters from its center, with y running down.
import shading { Rgb, Vec2, abs, fract, noise, smoothstep, srgb, vec2 }

// The fence is this far from the center each way.
pub const half_size = vec2(165, 105)

const asphalt = srgb(0x1d222b)
const paint = srgb(0x5b6270)

// The nearest place that's at least `margin` inside the fence.
pub fn inside(at: Vec2, margin: F32) -> Vec2 {
  (x, y) = (half_size.x - margin, half_size.y - margin)
  vec2(shading.clamp(at.x, -x, x), shading.clamp(at.y, -y, y))
}

// The roughness of the asphalt, from 0.0 to 1.0. It's fixed to the ground, so as the view zooms in,
// a finer grain takes over from each coarser one.
pub fn grain(at: Vec2, pixels_per_meter: F32) -> F32 {
  octave = shading.log2(pixels_per_meter * 0.75)
  coarse = at.rotate(vec2(0.8, 0.6)) * F32(2).pow(shading.floor(octave))
  shading.mix(noise(coarse), noise(coarse * 2), fract(octave))
}

pub fn ground(at: Vec2, pixels_per_meter: F32, roughness: F32) -> Rgb {
  patches = noise(at * 0.025) * 0.6 + noise(at * 0.11) * 0.4
  stripe = smoothstep(1, 0, (distance_to_paint(at) - 0.15) * pixels_per_meter)
  worn_stripe = stripe * smoothstep(0.15, 0.8, patches * 0.7 + roughness * 0.3) * 0.3
  shade = 1 - 0.5 * smoothstep(0, 12, (at - inside(at, 0)).length())
  asphalt.mix(paint, worn_stripe) * ((0.6 + patches * 0.35 + roughness * 0.45) * shade)
}

// The old paint of a ball court: its edge, a halfway line, a center circle and an arc at each end.
fn distance_to_paint(at: Vec2) -> F32 {
  folded = at.map(abs)
  beyond_edge = max(folded.x - half_size.x, folded.y - half_size.y)
  if beyond_edge > 0 { return beyond_edge }

  center_circle = abs(at.length() - 30)
  end_arc = abs((folded - vec2(half_size.x, 0)).length() - 55)
  min(min(-beyond_edge, folded.x), min(center_circle, end_arc))
}
