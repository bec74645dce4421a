// The page, which steps the world and draws it on each frame.
import browser
import gpu
import graphics
import ./picture { Picture }
import ./world { World }

var screen: HTMLCanvasElement? = none
var has_gpu: Bool? = none

// A browser may take its GPU away, as after a long sleep, and then have none for a while.
task find_gpu {
  loop {
    @has_gpu = await gpu.start()
    if @has_gpu == true {
      await gpu.lost()
      @has_gpu = none
    }

    await sleep(2s)
  }
}

task play {
  run while @has_gpu == true and @screen is some(canvas)

  var world = World(), scene = Picture()
  var last_frame = await Window.next_frame()
  loop {
    now = await Window.next_frame()
    world.advance((now - last_frame) / 1000)
    last_frame = now
    graphics.resize_to_display(canvas)
    scene.draw(world, canvas)
  }
}

view Page() {
  <main>
    <canvas
      role="img"
      aria-label="A playground with a hundred thousand players"
      on.mount={@screen = element}
    ></canvas>
    if @has_gpu == false { <p>"This page needs a browser with WebGPU."</p> }
  </main>
}
