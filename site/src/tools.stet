// The teacher's tools, and what each does for a tap or a key.
import shading { Vec2, vec2 }
import widgets/toasts
import ./game { Request }
import ./gesture
import ./lessons
import ./lines { Lines }
import ./shouts { Rule }
import ./words

// What a tap does.
pub type Tool = shout(Rule) | pick | line

pub var chosen = Tool.shout(:hide)

pub fn take_up(tool: Tool) {
  @chosen = tool
  if tool != :line { gesture.drop_line() }
}

pub fn use_by_tap(spot: Vec2) {
  match @chosen {
    :shout(rule) => join_in(:shout(rule, :in_window(spot)))
    :pick => join_in(:pick_at(spot))
    :line => rub_out_at(spot)
  }
}

pub fn use_by_key() {
  match @chosen {
    :shout(rule) => join_in(:shout(rule, :in_view))
    :pick => join_in(:pick_in_view)
    :line => draw_down_middle()
  }
}

// The person has taken over from the lessons.
pub fn join_in(request: Request) {
  lessons.stop()
  game.ask(request)
}

// ## Lines

fn draw_down_middle() {
  lens = game.fit_to_window()
  draw_line(lens.ground_under(vec2(0.5, 0)), lens.ground_under(vec2(0.5, 1)))
}

pub fn draw_line(one: Vec2, other: Vec2) {
  var changed = copy game.lines
  changed.draw(one, other) catch refusal {
    toasts.show(words.reason_for(refusal))
    return
  }

  set_lines(changed)
}

fn rub_out_at(spot: Vec2) {
  lens = game.fit_to_window()
  var changed = copy game.lines
  if changed.rub_out_near(lens.ground_under(spot), lens.fingertip_meters()) { set_lines(changed) }
}

pub fn rub_out_newest() {
  var changed = copy game.lines
  if changed.rub_out_newest() { set_lines(changed) }
}

fn set_lines(changed: Lines) {
  lessons.stop()
  game.set_lines(changed)
}
