// How far the person has zoomed in, and on what.
import shading { vec2 }
import extra/gestures { Motion, Placement }
import ./lens { Lens }

pub const closest = 32.0

// The placement is measured in windows and not in pixels, so it survives a change of size.
pub type Zoom { placement: Placement }

pub fn Zoom.new() -> Zoom { Zoom { placement: Placement {} } }

pub fn Zoom.scale(self) -> F64 { @placement.scale }

// `motion` is in the pixels of a window of this size. The view never leaves the playground.
pub fn Zoom.follow(edit self, motion: Motion, width: F64, height: F64) {
  (across, down) = (max(width, 1), max(height, 1))
  in_windows = Motion {
    ..motion,
    x: motion.x / across,
    y: motion.y / down,
    dx: motion.dx / across,
    dy: motion.dy / down,
  }

  @placement.follow(in_windows, min_scale: 1, max_scale: closest)
  @placement.x = max(min(@placement.x, 0), 1 - @placement.scale)
  @placement.y = max(min(@placement.y, 0), 1 - @placement.scale)
}

pub fn Zoom.applied_to(self, whole: Lens) -> Lens {
  (shift, scale) = (vec2(F32(@placement.x), F32(@placement.y)), F32(@placement.scale))
  Lens { ..whole, origin: shift * whole.size + whole.origin * scale, east: whole.east * scale }
}

// Time slows as the view closes in, or the players would cross the window in a blink.
pub fn Zoom.pace(self) -> F64 { min(2 / @placement.scale, 1) }
