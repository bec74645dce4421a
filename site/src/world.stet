// The game as a whole, which the page steps and draws.
import ./crowd { Crowd }

// A longer step than this would make the players overshoot.
const longest_step = 0.034

pub type World { pub readonly crowd: Crowd, seconds: F64 = 0.0 }

pub fn World.new() -> World { World { crowd: Crowd() } }

// The time for things that go round and round. It starts again every two hours, before it's too
// large for an F32 to count milliseconds.
pub fn World.time(self) -> F32 { F32(@seconds - (@seconds / 7200).floor() * 7200) }

// A hidden tab gets no frames, so a long gap is cut short.
pub fn World.advance(edit self, seconds: F64) {
  steps = (seconds / longest_step).ceil().to_int_clamped(0, 3)
  for _ in 0..steps { @step(min(seconds / F64(steps), longest_step)) }
}

fn World.step(edit self, seconds: F64) {
  @seconds += seconds
  @crowd.run(@time(), F32(seconds))
}
