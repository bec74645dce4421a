// Distances that shaders cut shapes out by.
import shading { Vec2, saturate }

pub fn nearest_on_segment(at: Vec2, from: Vec2, to: Vec2) -> Vec2 {
  from.mix(to, saturate((at - from).dot(to - from) / max((to - from).length_squared(), 0.0001)))
}

pub fn distance_to_segment(at: Vec2, from: Vec2, to: Vec2) -> F32 {
  (at - nearest_on_segment(at, from, to)).length()
}
