// What a mouse, a pen or fingers do on the playground.
import shading { Vec2, vec2 }
import extra/gestures { Motion }
import ./game
import ./gesture
import ./tools

var pointers = gestures.Pointers.new()

// From (0, 0) to (1, 1) across the window.
fn spot_at(x: F64, y: F64, event: PointerEvent) -> Vec2 {
  vec2(F32(x / max(event.width, 1)), F32(y / max(event.height, 1)))
}

pub fn press(event: PointerEvent) {
  if event.button != 0 { return }
  @pointers.press(event)
  if @pointers.count() > 1 {
    gesture.become(:pinching(gesture.hand()))
    return
  }

  spot = spot_at(event.x, event.y, event)
  game.ask(:press(spot))
  gesture.become(match tools.chosen {
    :shout(_) => :plain
    :pick => :picking
    :line => :drawing(game.fit_to_window().ground_under(spot), none)
  })
}

pub fn move(event: PointerEvent) {
  motion = @pointers.move(event) else return
  spot = spot_at(motion.x, motion.y, event)
  match gesture.current {
    :drawing(start, _) => gesture.become(:drawing(start, spot))
    :leading(_) => gesture.become(:leading(spot))
    :picking => start_leading(motion, event)
    // P turns a drag that began with another tool into a lead.
    :plain if tools.chosen == :pick => start_leading(motion, event)
    :plain | :pinching(_) => {
      gesture.drop_hand()
      game.move_view(motion, event.width, event.height)
    }
  }
}

// It takes hold where this motion began.
fn start_leading(motion: Motion, event: PointerEvent) {
  tools.join_in(:take_hold(spot_at(motion.x - motion.dx, motion.y - motion.dy, event)))
  gesture.become(:leading(spot_at(motion.x, motion.y, event)))
}

pub fn lift(event: PointerEvent) {
  (spot, is_tap) = (spot_at(event.x, event.y, event), @pointers.lift(event))
  if @pointers.count() > 0 {
    gesture.drop_hand()
    return
  }

  match (gesture.current, is_tap) {
    (:picking, true) => tools.join_in(:pick_at(spot))
    (:plain | :drawing(_, _), true) => tools.use_by_tap(spot)
    (:drawing(start, _), false) => {
      end = game.fit_to_window().ground_under(spot)
      if end != start { tools.draw_line(start, end) }
    }
    (:plain | :picking, false) | (:leading(_) | :pinching(_), _) => {}
  }

  gesture.become(:plain)
}

pub fn cancel(event: PointerEvent) {
  gesture.drop_hand()
  gesture.drop_line()
  @pointers.cancel(event)
}

pub fn turn_wheel(event: PointerEvent) {
  game.move_view(gestures.wheel(event, always_zooms: true), event.width, event.height)
}
