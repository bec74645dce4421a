// The running game: it carries out what the person asks for, steps the world and draws it.
import browser
import gpu
import graphics
import shading { Vec2, vec2 }
import ./census { Census }
import ./lens { Lens }
import ./picture { Picture }
import ./shouts { Rule }
import ./world { World }

const census_every_ms = 200

// `at` runs from (0, 0) to (1, 1) across the window.
pub data Announcement { rule: Rule, at: Vec2 }

// Handlers can't reach the world, so they leave requests for the next frame.
type Request = shout(Rule, Vec2) | choose(Vec2) | choose_nobody

pub var has_gpu: Bool? = none
pub var latest_census: Census? = none
pub var announcement: Announcement? = none

var screen: HTMLCanvasElement? = none
var requests: List<Request> = []

pub fn show_on(canvas: HTMLCanvasElement) { @screen = canvas }

pub fn shout(rule: Rule, at: Vec2) {
  if @has_gpu != true { return }
  @requests.push(:shout(rule, at))
  announce(Announcement { rule, at })
}

pub fn choose(at: Vec2) {
  if @has_gpu == true { @requests.push(:choose(at)) }
}

pub fn choose_nobody() {
  if @has_gpu == true { @requests.push(:choose_nobody) }
}

action announce(said: Announcement) {
  restart if running

  @announcement = said
  await sleep(2.5s)
  @announcement = none
}

// A browser may take its GPU away, as after a long sleep, and then have none for a while.
task find_gpu {
  loop {
    @has_gpu = await gpu.start()
    if @has_gpu == true {
      await gpu.lost()
      @has_gpu = none
    }

    await sleep(2s)
  }
}

task play {
  run while @has_gpu == true and @screen is some(canvas)

  var playground = World(), scene = Picture()
  var last_frame = await Window.next_frame(), census_due = 0.0
  loop {
    now = await Window.next_frame()
    graphics.resize_to_display(canvas)
    camera = Lens.fitting(vec2(F32(max(canvas.width, 1)), F32(max(canvas.height, 1))))
    for request in replace(edit @requests, []) { carry_out(request, edit playground, camera) }

    playground.advance((now - last_frame) / 1000)
    last_frame = now
    scene.draw(playground, camera, canvas)
    if now >= census_due {
      census_due = now + census_every_ms
      publish(census.of(playground))
    }
  }
}

fn carry_out(request: Request, edit playground: World, camera: Lens) {
  match request {
    :shout(rule, at) => playground.shout(rule, camera.to_yard(at * camera.size))
    :choose(at) => playground.choose(camera.to_yard(at * camera.size), camera.fingertip_meters())
    :choose_nobody => playground.choose_nobody()
  }
}

// Frames go on while this waits for the GPU.
action publish(counted: gpu.Buffer<Census>) {
  skip if running

  @latest_census = (await counted.read()).first()
}
