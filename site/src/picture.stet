// Draws the playground and everyone on it.
import browser
import gpu
import graphics { Frame }
import shading { Vec2, vec2 }
import ./colors
import ./figures { Figure }
import ./lens { Lens }
import ./quads
import ./roster { PlayerId, player_count }
import ./strolling
import ./world { World }
import ./yard

pub fn draw(world: World, canvas: HTMLCanvasElement) {
  var frame = Frame.new(canvas)
  lens = Lens.fitting(vec2(F32(frame.width), F32(frame.height)))
  (players, time) = (figures_of(world, lens), world.time())
  frame.render_to_screen(shading.black, (edit pass) => {
    pass.fill(pixel => {
      at = lens.to_yard(pixel.position_2d())
      yard.ground(at, lens.pixels_per_meter(), yard.grain(at, lens.pixels_per_meter()))
    })

    quads.draw(
      edit pass,
      players,
      :alpha,
      figure => figure.quad(lens),
      (spot, figure) => figure.color_at(spot, lens, time),
    )
  })
}

fn figures_of(world: World, lens: Lens) -> gpu.Buffer<Figure> {
  crowd = world.crowd
  gpu.Buffer.filled_by(player_count, k => {
    body = crowd.bodies.items()[k]
    Figure {
      at: lens.to_picture(body.at),
      velocity: body.velocity.rotate(lens.east),
      color: colors.of(crowd.minds.items()[k]),
      quirk: strolling.quirk(PlayerId(k), 4),
    }
  })
}
