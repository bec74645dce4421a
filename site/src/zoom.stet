// How far the person has zoomed in, and on what.
import shading { Vec2, vec2 }
import extra/gestures { Motion, Placement }
import ./lens { Lens }

pub const closest = 32.0

// The placement moves the whole playground's picture, and is measured in windows. It would show
// other ground in a window of another shape, so it's kept with the size that it's for.
pub type Zoom { pub readonly window: Vec2, placement: Placement }

pub fn Zoom.new(window: Vec2) -> Zoom { Zoom { window, placement: Placement {} } }

pub fn Zoom.scale(self) -> F64 { @placement.scale }

// `motion` is measured in a window that's `width` across and `height` down.
pub fn Zoom.follow(edit self, motion: Motion, width: F64, height: F64) {
  (across, down) = (max(width, 1), max(height, 1))
  in_windows = Motion {
    ..motion,
    x: motion.x / across,
    y: motion.y / down,
    dx: motion.dx / across,
    dy: motion.dy / down,
  }

  @placement.follow(in_windows, min_scale: 1, max_scale: closest)
  @stay_in_playground()
}

// The ground that's in the middle stays there, as nearly as it can.
pub fn Zoom.resize(edit self, window: Vec2) {
  middle = @lens().to_yard(@window / 2)
  in_whole = Lens.fitting(window).to_picture(middle) / window
  @window = window
  @placement.x = 0.5 - F64(in_whole.x) * @placement.scale
  @placement.y = 0.5 - F64(in_whole.y) * @placement.scale
  @stay_in_playground()
}

fn Zoom.stay_in_playground(edit self) {
  @placement.x = max(min(@placement.x, 0), 1 - @placement.scale)
  @placement.y = max(min(@placement.y, 0), 1 - @placement.scale)
}

pub fn Zoom.lens(self) -> Lens {
  whole = Lens.fitting(@window)
  (shift, scale) = (vec2(F32(@placement.x), F32(@placement.y)), F32(@placement.scale))
  Lens { ..whole, origin: shift * whole.size + whole.origin * scale, east: whole.east * scale }
}

// Time slows as the view closes in, or the players would cross the window in a blink.
pub fn Zoom.pace(self) -> F64 { min(2 / @placement.scale, 1) }
