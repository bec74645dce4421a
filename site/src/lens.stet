// Which part of the playground is in the picture.
import shading { Vec2, vec2 }
import ./yard

// `origin` is the pixel where the playground's center is drawn, and `east` is the step in pixels
// for each meter along its x axis.
pub data Lens { size: Vec2, origin: Vec2, east: Vec2 }

// Shows the whole playground, above the buttons. A tall window shows it on its side.
pub fn Lens.fitting(size: Vec2) -> Lens {
  room = size * vec2(0.98, 0.84) / 2
  east = if size.x >= size.y {
    vec2(min(room.x / yard.half_size.x, room.y / yard.half_size.y), 0)
  } else {
    vec2(0, min(room.y / yard.half_size.x, room.x / yard.half_size.y))
  }

  Lens { size, origin: size * vec2(0.5, 0.475), east }
}

pub fn Lens.pixels_per_meter(self) -> F32 { @east.length() }

pub fn Lens.to_picture(self, at: Vec2) -> Vec2 { @origin + at.rotate(@east) }

pub fn Lens.to_yard(self, pixel: Vec2) -> Vec2 {
  (pixel - @origin).rotate(vec2(@east.x, -@east.y)) / @east.length_squared()
}

// `spot` is a place in the window, from (0, 0) at its top left to (1, 1) at its bottom right.
pub fn Lens.ground_under(self, spot: Vec2) -> Vec2 { @to_yard(spot * @size) }

// How far a place is from the nearest edge of the picture. It's negative for one that's outside.
pub fn Lens.meters_inside(self, at: Vec2) -> F32 {
  pixel = @to_picture(at)
  min(min(pixel.x, @size.x - pixel.x), min(pixel.y, @size.y - pixel.y)) / @pixels_per_meter()
}

// Marks that aren't part of the playground are sized in these, so they look the same at any zoom.
pub fn Lens.mark_pixels(self) -> F32 { max(@size.length() / 1500, 0.7) }

// The radius of the picked player's ring, which grows to fit round them when the view is close.
pub fn Lens.ring_pixels(self) -> F32 { max(@mark_pixels() * 9, @pixels_per_meter() * 0.35) }

pub fn Lens.fingertip_meters(self) -> F32 { @mark_pixels() * 18 / @pixels_per_meter() }
