// The teacher's part: what a tap or a drag does, and the lessons that go on when nobody's playing.
import shading { Vec2, vec2 }
import extra/gestures { Motion }
import widgets/toasts
import ./game { Request, Sketch }
import ./lines { Lines }
import ./shouts { Rule }
import ./words

// What a tap does.
pub type Tool = shout(Rule) | pick | line

pub var tool = Tool.shout(:hide)

pub fn take_up(chosen: Tool) {
  @tool = chosen
  if chosen != :line { put_down_chalk() }
}

pub fn use_by_tap(spot: Vec2) {
  match @tool {
    :shout(rule) => join_in(:shout(rule, :in_window(spot)))
    :pick => join_in(:choose_at(spot))
    :line => rub_out_at(spot)
  }
}

pub fn use_by_key() {
  match @tool {
    :shout(rule) => join_in(:shout(rule, :in_view))
    :pick => join_in(:choose_in_view)
    :line => draw_down_middle()
  }
}

fn join_in(request: Request) {
  @is_automatic = false
  game.ask(request)
}

// ## Lines

// The ground where a drag began, for as long as lifting would draw a line through it.
var line_start: Vec2? = none

fn put_down_chalk() {
  @line_start = none
  game.preview(none)
}

fn draw_down_middle() {
  lens = game.fit_to_window()
  draw_line(lens.ground_under(vec2(0.5, 0)), lens.ground_under(vec2(0.5, 1)))
}

fn draw_line(one: Vec2, other: Vec2) {
  var changed = copy game.lines
  changed.draw(one, other) catch refusal {
    toasts.show(words.reason_for(refusal))
    return
  }

  chalk(changed)
}

fn rub_out_at(spot: Vec2) {
  lens = game.fit_to_window()
  var changed = copy game.lines
  if changed.rub_out_near(lens.ground_under(spot), lens.fingertip_meters()) { chalk(changed) }
}

pub fn rub_out_newest() {
  var changed = copy game.lines
  if changed.rub_out_newest() { chalk(changed) }
}

fn chalk(changed: Lines) {
  @is_automatic = false
  game.chalk(changed)
}

// ## Left alone

const lessons: [Rule; 5] = [:hide, :triangle, :chase, :midway, :wander]

// Until the person joins in, the page does the teaching.
pub var is_automatic = true

type Lesson = Int where 0 <= it < lessons.size

var next_lesson: Lesson = 0

pub fn toggle_automatic() { @is_automatic = not @is_automatic }

task give_lessons {
  run while @is_automatic and game.has_gpu == true

  await sleep(5s)
  loop {
    game.ask(:shout(lessons[@next_lesson], :in_crowd))
    @next_lesson = (@next_lesson + 1) % lessons.size
    await sleep(24s)
  }
}

// ## The pointer

var pointers = gestures.Pointers.new()

// Fingers don't lift together, so a pinch lasts until the next press of a single one.
var is_pinch = false

// A press with the picking tool goes on picking or leading, whichever tool is chosen meanwhile.
var is_picking = false

fn spot_at(x: F64, y: F64, event: PointerEvent) -> Vec2 {
  vec2(F32(x / max(event.width, 1)), F32(y / max(event.height, 1)))
}

pub fn press(event: PointerEvent) {
  if event.button != 0 { return }
  @pointers.press(event)
  @is_pinch = @pointers.count() > 1
  @is_picking = @tool == :pick and not @is_pinch
  put_down_chalk()
  if @is_pinch { return }

  spot = spot_at(event.x, event.y, event)
  game.ask(:press(spot))
  if @tool == :line { @line_start = game.fit_to_window().ground_under(spot) }
}

// With the line tool, one finger drags out a line, and with the picking tool it takes a player by
// the hand. Any other drag moves the view.
pub fn move(event: PointerEvent) {
  motion = @pointers.move(event) else return
  if @line_start is some(ground) {
    game.preview(Sketch { ground, pointer: spot_at(motion.x, motion.y, event) })
    return
  }

  // P turns a drag that began with another tool into a lead.
  if @tool == :pick and not @is_pinch { @is_picking = true }
  if not @is_picking {
    game.lead_to(none)
    game.move_view(motion, event.width, event.height)
    return
  }

  if game.hand is none {
    @is_automatic = false
    game.ask(:take_hold(spot_at(motion.x - motion.dx, motion.y - motion.dy, event)))
  }

  game.lead_to(spot_at(motion.x, motion.y, event))
}

pub fn lift(event: PointerEvent) {
  game.lead_to(none)
  (spot, is_tap) = (spot_at(event.x, event.y, event), @pointers.lift(event))
  if is_tap and @is_picking {
    join_in(:choose_at(spot))
  } else if is_tap {
    use_by_tap(spot)
  } else if @pointers.count() > 0 {
    return
  } else if @line_start is some(start) {
    end = game.fit_to_window().ground_under(spot)
    if end != start { draw_line(start, end) }
  }

  put_down_chalk()
}

pub fn cancel(event: PointerEvent) {
  game.lead_to(none)
  put_down_chalk()
  @pointers.cancel(event)
}

pub fn turn_wheel(event: PointerEvent) {
  game.move_view(gestures.wheel(event, always_zooms: true), event.width, event.height)
}

// Zooms about the middle of the window.
pub fn zoom_by(scale: F64) { game.move_view(Motion { x: 0.5, y: 0.5, scale }, 1, 1) }
