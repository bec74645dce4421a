// What the pointer does on the playground.
import shading { Vec2, vec2 }
import extra/gestures { Motion }
import ./game
import ./shouts { Rule }

// What a tap does.
pub type Tool = shout(Rule) | pick

pub var tool = Tool.shout(:hide)

var pointers = gestures.Pointers.new()

pub fn take_up(chosen: Tool) { @tool = chosen }

// `at` runs from (0, 0) to (1, 1) across the window.
pub fn use_tool(at: Vec2) {
  match @tool {
    :shout(rule) => game.shout(rule, at)
    :pick => game.choose(at)
  }
}

fn in_window(x: F64, y: F64, event: PointerEvent) -> Vec2 {
  vec2(F32(x / max(event.width, 1)), F32(y / max(event.height, 1)))
}

pub fn press(event: PointerEvent) {
  if event.button == 0 { @pointers.press(event) }
}

// With the picking tool, one finger takes a player by the hand. Any other drag moves the view.
pub fn move(event: PointerEvent) {
  motion = @pointers.move(event) else return
  if @tool != :pick or motion.pointer_count > 1 {
    game.lead_to(none)
    game.move_view(motion, event.width, event.height)
    return
  }

  if game.hand is none {
    game.choose(in_window(motion.x - motion.dx, motion.y - motion.dy, event))
  }

  game.lead_to(in_window(motion.x, motion.y, event))
}

pub fn lift(event: PointerEvent) {
  game.lead_to(none)
  if @pointers.lift(event) { use_tool(in_window(event.x, event.y, event)) }
}

pub fn cancel(event: PointerEvent) {
  game.lead_to(none)
  @pointers.cancel(event)
}

pub fn turn_wheel(event: PointerEvent) {
  game.move_view(gestures.wheel(event, always_zooms: true), event.width, event.height)
}

// Zooms about the middle of the window.
pub fn zoom_by(scale: F64) { game.move_view(Motion { x: 0.5, y: 0.5, scale }, 1, 1) }
