// The teacher's part: what each tool does, and the lessons that go on when nobody's playing.
import shading { Vec2, vec2 }
import widgets/toasts
import ./game { Request }
import ./gesture
import ./lines { Lines }
import ./shouts { Rule }
import ./words

// What a tap does.
pub type Tool = shout(Rule) | pick | line

pub var tool = Tool.shout(:hide)

pub fn take_up(chosen: Tool) {
  @tool = chosen
  if chosen != :line { gesture.drop_chalk() }
}

pub fn use_by_tap(spot: Vec2) {
  match @tool {
    :shout(rule) => join_in(:shout(rule, :in_window(spot)))
    :pick => join_in(:choose_at(spot))
    :line => rub_out_at(spot)
  }
}

pub fn use_by_key() {
  match @tool {
    :shout(rule) => join_in(:shout(rule, :in_view))
    :pick => join_in(:choose_in_view)
    :line => draw_down_middle()
  }
}

pub fn join_in(request: Request) {
  @is_automatic = false
  game.ask(request)
}

// ## Lines

fn draw_down_middle() {
  lens = game.fit_to_window()
  draw_line(lens.ground_under(vec2(0.5, 0)), lens.ground_under(vec2(0.5, 1)))
}

pub fn draw_line(one: Vec2, other: Vec2) {
  var changed = copy game.lines
  changed.draw(one, other) catch refusal {
    toasts.show(words.reason_for(refusal))
    return
  }

  chalk(changed)
}

fn rub_out_at(spot: Vec2) {
  lens = game.fit_to_window()
  var changed = copy game.lines
  if changed.rub_out_near(lens.ground_under(spot), lens.fingertip_meters()) { chalk(changed) }
}

pub fn rub_out_newest() {
  var changed = copy game.lines
  if changed.rub_out_newest() { chalk(changed) }
}

fn chalk(changed: Lines) {
  @is_automatic = false
  game.chalk(changed)
}

// ## Left alone

const lessons: [Rule; 5] = [:hide, :triangle, :chase, :midway, :wander]

// Until the person joins in, the page does the teaching.
pub var is_automatic = true

type Lesson = Int where 0 <= it < lessons.size

var next_lesson: Lesson = 0

pub fn toggle_automatic() { @is_automatic = not @is_automatic }

task give_lessons {
  run while @is_automatic and game.has_gpu == true

  await sleep(5s)
  loop {
    game.ask(:shout(lessons[@next_lesson], :in_crowd))
    @next_lesson = (@next_lesson + 1) % lessons.size
    await sleep(24s)
  }
}
