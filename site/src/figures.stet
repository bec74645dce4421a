// How a player looks: a speck from far away, and a child seen from above when the view is close.
import gpu
import shading { Quad, Rgb, Rgba, Vec2, fract, saturate, sin, smoothstep, srgb, vec2 }
import ./lens { Lens }
import ./roster { player_count }
import ./shapes

// Half the width of a player's shoulders, in meters.
const radius: F32 = 0.17

// `at` and `velocity` are in pixels. `quirk` is a number from 0.0 to 1.0 that makes one child look
// different from the next, and `boldness` scales how strongly they and their chalk are drawn.
pub data Figure { at: Vec2, velocity: Vec2, color: Rgb, quirk: F32, boldness: F32 = 1 }

// There's one for each player.
pub type Figures = gpu.Buffer<Figure> where it.size == player_count

pub fn Figure.quad(self, lens: Lens) -> Quad {
  size = radius * lens.pixels_per_meter()
  if size < 1.5 { return Quad.square(@at, max(size, 0.5) + 0.5) }

  forward = (@velocity + shading.direction(@quirk * 40) * 0.01).normalize_or_zero() * (size * 1.5)
  Quad { center: @at, across: forward, down: forward.perpendicular() }
}

pub fn Figure.color_at(self, spot: Vec2, lens: Lens, time: F32) -> Rgba {
  size = radius * lens.pixels_per_meter()
  if size < 1.5 {
    // A speck that's smaller than a pixel is drawn fainter, so the crowd is as bright at any size.
    nearness = saturate((max(size, 0.5) + 0.5) * (1 - spot.length()))
    return @color.with_alpha(nearness * min(size * 0.42 * @boldness, 1))
  }

  pace = saturate(@velocity.length() / lens.pixels_per_meter())
  @child_at(spot * 1.5, sin(time * 70 + @quirk * 90) * pace, 0.7 / size)
}

// The child faces along x, and `at` is measured in their own radius. Their hands and feet swing
// with `stride`, and each edge fades over `blur`.
fn Figure.child_at(self, at: Vec2, stride: F32, blur: F32) -> Rgba {
  side = shading.sign(at.y)
  twisted = at.rotate(shading.direction(stride * 0.25))
  from_spine = shapes.distance_to_segment(twisted, vec2(-0.1, -0.55), vec2(-0.1, 0.55))
  hand = vec2(0.15 + stride * side * 0.7, side * 0.95)
  foot = vec2(0.25 - stride * side * 0.8, side * 0.3)

  shadow = shading.black.with_alpha(smoothstep(1, 0.3, from_spine) * 0.6)
  skin = srgb(0xf3c9a5).mix(srgb(0x7a4a2b), @quirk)
  hair = srgb(0x2b1a12).mix(srgb(0xc98f45), fract(@quirk * 37).powi(3))
  shirt = @color * @color.mix(shading.white, fract(@quirk * 91))

  var seen = painted(
    shadow,
    shading.gray(0.7),
    shapes.distance_to_segment(at, vec2(0, foot.y), foot) - 0.19,
    blur,
  )
  seen =
    painted(seen, skin, shapes.distance_to_segment(at, vec2(-0.1, side * 0.8), hand) - 0.16, blur)
  seen = painted(seen, shirt * (1.1 - from_spine * 0.7), from_spine - 0.42, blur)
  seen = painted(seen, skin, (at - vec2(0.24, 0)).length() - 0.38, blur)
  painted(seen, hair, (at - vec2(0.08, 0)).length() - 0.42, blur)
}

// Paints over `under` wherever `distance` is negative.
fn painted(under: Rgba, color: Rgb, distance: F32, blur: F32) -> Rgba {
  under.mix(color.opaque(), smoothstep(blur, -blur, distance))
}
