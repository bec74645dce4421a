// The running game: it carries out what the person asks for, steps the world and draws it.
import browser
import gpu
import graphics
import shading { Vec2, vec2 }
import extra/gestures { Motion }
import ./census { Census }
import ./lens { Lens }
import ./picture { Picture }
import ./shouts { Rule }
import ./world { World }
import ./zoom { Zoom }

const census_every_ms = 200

// `at` runs from (0, 0) to (1, 1) across the window.
pub data Announcement { rule: Rule, at: Vec2 }

// Handlers can't reach the world, so they leave requests for the next frame.
type Request = shout(Rule, Vec2) | choose(Vec2) | choose_nobody

pub var has_gpu: Bool? = none
pub var latest_census: Census? = none
pub var announcement: Announcement? = none
pub var zoom = Zoom()

// Where in the window the chosen player is being led to.
pub var hand: Vec2? = none

var screen: HTMLCanvasElement? = none
var requests: List<Request> = []

pub fn show_on(canvas: HTMLCanvasElement) { @screen = canvas }

pub fn shout(rule: Rule, at: Vec2) {
  if @has_gpu != true { return }
  @requests.push(:shout(rule, at))
  announce(Announcement { rule, at })
}

pub fn choose(at: Vec2) {
  if @has_gpu == true { @requests.push(:choose(at)) }
}

pub fn choose_nobody() {
  if @has_gpu == true { @requests.push(:choose_nobody) }
}

pub fn lead_to(at: Vec2?) { @hand = at }

pub fn move_view(motion: Motion, width: F64, height: F64) { @zoom.follow(motion, width, height) }

action announce(said: Announcement) {
  restart if running

  @announcement = said
  await sleep(2.5s)
  @announcement = none
}

// A browser may take its GPU away, as after a long sleep, and then have none for a while.
task find_gpu {
  loop {
    @has_gpu = await gpu.start()
    if @has_gpu == true {
      await gpu.lost()
      @has_gpu = none
    }

    await sleep(2s)
  }
}

task play {
  run while @has_gpu == true and @screen is some(canvas)

  var playground = World(), scene = Picture()
  var last_frame = await Window.next_frame(), census_due = 0.0
  loop {
    now = await Window.next_frame()
    graphics.resize_to_display(canvas)
    size = vec2(F32(max(canvas.width, 1)), F32(max(canvas.height, 1)))
    camera = @zoom.applied_to(Lens.fitting(size))
    for request in replace(edit @requests, []) { carry_out(request, edit playground, camera) }

    playground.lead_to(@hand.map(at => camera.to_yard(at * size)))
    playground.advance(min((now - last_frame) / 1000, 0.1) * @zoom.pace())
    last_frame = now
    scene.draw(playground, camera, canvas)
    if now >= census_due {
      census_due = now + census_every_ms
      publish(census.of(playground))
    }
  }
}

fn carry_out(request: Request, edit playground: World, camera: Lens) {
  match request {
    :shout(rule, at) => playground.shout(rule, camera.to_yard(at * camera.size))
    :choose(at) => playground.choose(camera.to_yard(at * camera.size), camera.fingertip_meters())
    :choose_nobody => playground.choose_nobody()
  }
}

// Frames go on while this waits for the GPU.
action publish(counted: gpu.Buffer<Census>) {
  skip if running

  @latest_census = (await counted.read()).first()
}
