// How a player looks: a speck from far away, and a child seen from above when the view is close.
import shading { Quad, Rgb, Rgba, Vec2, saturate, sin, smoothstep, srgb, vec2 }
import ./lens { Lens }

// Half the width of a player's shoulders, in meters.
const radius: F32 = 0.15

// `at` and `velocity` are in pixels. `quirk` is a number from 0.0 to 1.0 that makes one child look
// different from the next, and `boldness` scales how strongly they and their chalk are drawn.
pub data Figure { at: Vec2, velocity: Vec2, color: Rgb, quirk: F32, boldness: F32 = 1 }

pub fn Figure.quad(self, lens: Lens) -> Quad {
  size = radius * lens.pixels_per_meter()
  if size < 1.5 { return Quad.square(@at, max(size, 0.5) + 0.5) }

  forward = (@velocity + shading.direction(@quirk * 40) * 0.01).normalize_or_zero() * (size * 1.5)
  Quad { center: @at, across: forward, down: forward.perpendicular() }
}

pub fn Figure.color_at(self, spot: Vec2, lens: Lens, time: F32) -> Rgba {
  size = radius * lens.pixels_per_meter()
  if size < 1.5 {
    // A speck that's smaller than a pixel is drawn fainter, so the crowd is as bright at any size.
    nearness = saturate((max(size, 0.5) + 0.5) * (1 - spot.length()))
    return @color.with_alpha(nearness * min(size * 0.45 * @boldness, 1))
  }

  pace = saturate(@velocity.length() / lens.pixels_per_meter())
  @child_at(spot * 1.5, sin(time * 40 + @quirk * 90) * pace, 1 / size)
}

// The child faces along x, and `at` is measured in their own radius. Their hands swing with
// `stride`, and each edge fades over `blur`.
fn Figure.child_at(self, at: Vec2, stride: F32, blur: F32) -> Rgba {
  twisted = at.rotate(shading.direction(stride * 0.3))
  from_middle = (twisted * vec2(1.8, 1)).length()
  shoulders = smoothstep(blur, -blur, from_middle - 1)
  hand_at = vec2(0.2 + stride * 0.6 * shading.sign(at.y), 0.92 * shading.sign(at.y))
  hands = smoothstep(blur, -blur, (at - hand_at).length() - 0.22)
  face = smoothstep(blur, -blur, (at - vec2(0.2, 0)).length() - 0.44)
  hair = smoothstep(blur, -blur, (at - vec2(0.04, 0)).length() - 0.47)
  shadow = smoothstep(1.5, 0.6, (twisted * vec2(1.4, 1)).length()) * 0.55

  skin = srgb(0xf3c9a5).mix(srgb(0x6b4226), @quirk)
  hair_color = srgb(0x20140e).mix(srgb(0xc98f45), shading.fract(@quirk * 37).powi(4))
  shirt = @color * (1.1 - from_middle * from_middle * 0.4)
  color = (skin * hands).mix(shirt, shoulders).mix(skin, face).mix(hair_color, hair)
  color.with_alpha(max(max(shadow, hands), max(shoulders, face)))
}
