// The running game: it carries out what the person asks for, steps the world and draws it.
import browser
import gpu
import graphics
import shading { Vec2, vec2 }
import extra/gestures { Motion }
import ./census { Census }
import ./gesture
import ./lag { Lag }
import ./lens { Lens }
import ./lines { Line, Lines }
import ./picture { Picture }
import ./shouts { Rule }
import ./world { World }
import ./zoom { Zoom }

const census_every_ms = 200

// `at` is in the playground, so that the words stay with the shout as the view moves.
pub data Announcement { rule: Rule, at: Vec2 }

// Where a shout is made: at a spot in the window, or where some player is. For `in_view` that's a
// player in the window, unless there are none.
pub type Place = in_window(spot: Vec2) | in_view | in_crowd

// Handlers can't reach the world, so they leave requests for the next frame. A spot is from (0, 0)
// to (1, 1) across the window.
pub type Request =
  | shout(Rule, Place)
  | pick_at(spot: Vec2)
  | pick_in_view
  | press(spot: Vec2)
  | take_hold(spot: Vec2)
  | pick_nobody
  | give_ribbon
  | set_lines(Lines)

pub var has_gpu: Bool? = none
pub var latest_census: Census? = none
pub var announcement: Announcement? = none
pub var zoom = Zoom(vec2(1, 1))

// The lines as they'll stand once every request has been carried out.
pub var lines = Lines()

var screen: HTMLCanvasElement? = none

// The view may move before a request's turn comes, so each keeps the one that it was made in.
var requests: List<(Request, Lens)> = []

pub fn show_on(canvas: HTMLCanvasElement) { @screen = canvas }

pub fn ask(request: Request) {
  if @has_gpu == true { @requests.push((request, fit_to_window())) }
}

pub fn set_lines(lines: Lines) {
  if @has_gpu == true { @lines = lines }
  ask(:set_lines(lines))
}

// Resizes the canvas and the zoom, since the window may have changed size since the last frame.
// Returns the lens that the next frame will have, unless the view moves again.
pub fn fit_to_window() -> ignorable Lens {
  if @screen is some(canvas) {
    graphics.resize_to_display(canvas, most_pixels: 2_600_000)
    window = vec2(F32(max(canvas.width, 1)), F32(max(canvas.height, 1)))
    if window != @zoom.window { @zoom.resize(window) }
  }

  @zoom.lens()
}

pub fn move_view(motion: Motion, width: F64, height: F64) {
  fit_to_window()
  @zoom.follow(motion, width, height)
}

// Zooms about the middle of the window.
pub fn zoom_by(scale: F64) { move_view(Motion { x: 0.5, y: 0.5, scale }, 1, 1) }

action announce(said: Announcement) {
  restart if running

  @announcement = said
  await sleep(2.5s)
  @announcement = none
}

// A browser may take its GPU away, as after a long sleep, and then have none for a while.
task find_gpu {
  loop {
    @has_gpu = await gpu.start()
    if @has_gpu == true {
      await gpu.lost()
      publish.stop()
      (@has_gpu, @latest_census, @lines) = (none, none, Lines())
      @requests.retain(((request, _)) => request is not :set_lines(_))
    }

    await sleep(2s)
  }
}

task play {
  run while @has_gpu == true and @screen is some(canvas)

  var world = World(), picture = Picture()
  var last_frame = await Window.next_frame(), census_due = 0.0
  loop {
    now = await Window.next_frame()

    // More may come while one waits for the GPU, and they too mean the players as last drawn.
    while not @requests.is_empty() {
      (request, lens_then) = @requests.remove(0)
      await carry_out(request, edit world, lens_then)
    }

    lens = fit_to_window()
    world.lead_to(gesture.hand().map(spot => lens.ground_under(spot)))
    world.advance(min((now - last_frame) / 1000, 0.1) * @zoom.pace())
    last_frame = now
    sketched = if gesture.current is :drawing(start, some(pointer)) {
      Line.through(start, lens.ground_under(pointer))
    } else {
      none
    }

    picture.draw(world, sketched, lens, canvas)
    if now >= census_due {
      census_due = now + census_every_ms
      publish(census.of(world))
    }
  }
}

fn carry_out(request: Request, edit world: World, lens: Lens) {
  claim if request == :give_ribbon {
    identical(world.crowd.bodies, old world.crowd.bodies)
      and identical(world.crowd.minds, old world.crowd.minds)
  } else {
    identical(world.crowd, old world.crowd)
  }

  claim match request {
    :shout(rule, _) => if old world.latest.number() < 60_000_000 {
      world.latest.is_newer_than(old world.latest) and world.latest.rule() == rule
    }
    :set_lines(_) => world.latest == old world.latest
    else => world.latest == old world.latest and identical(world.calls, old world.calls)
  }

  // Only a request to draw or rub out touches a line, so the lessons' shouts never do.
  claim if request is :set_lines(lines) {
    identical(world.courts.lines, lines)
  } else {
    identical(world.courts, old world.courts)
  }

  match request {
    :shout(rule, place) => {
      at = await in_yard(place, world, lens)
      world.shout(rule, at)
      announce(Announcement { rule, at })
    }
    :pick_at(spot) => world.pick(lens.ground_under(spot), lens.fingertip_meters())
    :pick_in_view => {
      at = await in_yard(:in_view, world, lens)
      world.pick_in_view(at, lens)
    }
    :press(spot) => world.press(lens.ground_under(spot), lens)
    :take_hold(spot) => world.take_hold(lens.ground_under(spot), lens)
    :pick_nobody => world.pick_nobody()
    :give_ribbon => world.give_ribbon()
    :set_lines(lines) => world.set_lines(lines)
  }
}

// To find who's in view, this waits for the GPU, and the game stands still meanwhile. The latest
// census won't do, since the players and the view may both have moved.
fn in_yard(place: Place, world: World, lens: Lens) -> Vec2 {
  match place {
    :in_window(spot) => lens.ground_under(spot)
    :in_view => {
      answer = await world.somewhere_in_view(lens).read()
      late_ms = Lag.added_ms()
      if late_ms > 0 { await sleep(Duration.from_ms(late_ms)) }
      answer.first() else panic("no answer")
    }
    :in_crowd => @latest_census?.busy_spot else Vec2.zero()
  }
}

// Frames go on while this waits for the GPU.
action publish(counted: gpu.Buffer<Census>) {
  skip if running

  @latest_census = (await counted.read()).first()
}
