// The teacher, who's seen as a bright spot with their voice ringing out from it.
import shading { Rgb, Vec2, abs, exp, smoothstep }
import ./colors
import ./hearing { Call, lingers_seconds }

// The light that a call adds to the ground at `at`.
pub fn voice(call: Call, at: Vec2, pixels_per_meter: F32) -> Rgb {
  if call.age > lingers_seconds { return shading.black }

  distance = (at - call.at).length()
  var light =
    smoothstep(7, 5, distance * pixels_per_meter) * smoothstep(lingers_seconds, 2, call.age) * 2
  for echo in 0..3 {
    ring = Call { ..call, age: max(call.age - F32(echo) * 0.14, 0) }.radius()
    glow = exp(-abs(distance - ring) * pixels_per_meter * 0.6)
    light += glow * smoothstep(hearing.call_meters, hearing.call_meters * 0.6, ring) * 1.5
  }

  colors.chalk(call.shout.rule(), 0.7) * light
}
