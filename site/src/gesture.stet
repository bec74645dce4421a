// What the press on the playground is doing. pointer.stet moves it on, and the game shows it.
import shading { Vec2 }

// `hand` and `pointer` are spots in the window, and `start` is on the ground.
pub type Gesture =
  // A tap will use the tool, and a drag moves the view. It's also this while nothing is pressed.
  | plain
  // A tap will pick, and a drag will lead, whichever tool is chosen meanwhile.
  | picking
  | leading(hand: Vec2)
  // Lifting will draw a line. There's no `pointer` until the press has become a drag.
  | drawing(start: Vec2, pointer: Vec2?)
  // This lasts until every finger has lifted. A player who was being led stays at the `hand` until
  // a finger moves or lifts.
  | pinching(hand: Vec2?)

pub var current = Gesture.plain

// Where in the window the picked player is being led to.
pub fn hand() -> Vec2? {
  match @current {
    :leading(spot) => spot
    :pinching(spot) => spot
    :plain | :picking | :drawing(_, _) => none
  }
}

pub fn become(next: Gesture) { @current = next }

// Nobody is led any more, though the press may go on.
pub fn drop_hand() {
  match @current {
    :leading(_) => @current = :picking
    :pinching(_) => @current = :pinching(none)
    :plain | :picking | :drawing(_, _) => {}
  }
}

// No line will be drawn, though the press may go on.
pub fn drop_line() {
  if @current is :drawing(_, _) { @current = :plain }
}
