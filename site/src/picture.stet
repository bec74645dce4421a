// Draws the playground and everyone on it.
import browser
import gpu
import graphics { Fragment, Frame, Texture }
import shading { Rgb, Vec2 }
import ./trails
import ./colors
import ./figures { Figure, Figures }
import ./hearing { Call }
import ./lens { Lens }
import ./lines { Line, Lines, most_courts }
import ./markings
import ./quads
import ./roster { PlayerId, player_count }
import ./spotlight { Links }
import ./streamers { Streamers }
import ./strolling
import ./teacher
import ./ties
import ./world { World }
import ./yard

// The chalk trails go on from the last frame's, so this remembers that frame's lens and time.
pub type Picture {
  players: Figures,
  ribbons: Streamers,
  last_lens: Lens? = none,
  last_time: F32 = 0,
}

pub fn Picture.new() -> Picture {
  nobody = Figure { at: Vec2.zero(), velocity: Vec2.zero(), color: shading.black, quirk: 0 }
  Picture { players: gpu.Buffer.filled(player_count, nobody), ribbons: Streamers() }
}

pub fn Picture.draw(
  edit self,
  world: World,
  preview: Line?,
  lens: Lens,
  canvas: HTMLCanvasElement,
) {
  var frame = Frame.new(canvas)
  (time, calls, lines) = (world.time(), world.calls.by_court, world.courts.lines)
  @dress_players(world, lens)
  seconds = max(time - @last_time, 0)
  @ribbons.follow(world.crowd, world.courts, seconds)
  layer = trails.update(edit frame, @players, lens, @last_lens else lens, seconds)
  (@last_lens, @last_time) = (lens, time)

  frame.render_to_screen(shading.black, (edit pass) => {
    pass.fill(pixel => ground_at(pixel, lens, layer, calls, lines))
    quads.draw(
      edit pass,
      @players,
      :alpha,
      figure => figure.quad(lens),
      (spot, figure) => figure.color_at(spot, lens, time),
    )
    markings.draw(edit pass, lines.all, preview, lens)
    @ribbons.draw(edit pass, world.courts, lens, time)
    if world.spotlight.is_on {
      ties.draw_dependents(edit pass, world, @players)
      ties.draw_partners(edit pass, world, @players, lens)
    }
  })
}

// Everything that's under the players' feet.
fn ground_at(
  pixel: Fragment,
  lens: Lens,
  layer: Texture,
  calls: [Call; most_courts],
  lines: Lines,
) -> Rgb {
  (at, scale) = (lens.to_yard(pixel.position_2d()), lens.pixels_per_meter())
  roughness = yard.grain(at, scale)
  chalked = trails.over(yard.ground(at, scale, roughness), layer.sample(pixel.uv), roughness)
  chalked + trails.dust(layer, pixel.uv, lens) + teacher.voice(calls[lines.court_of(at)], at, scale)
}

fn Picture.dress_players(edit self, world: World, lens: Lens) {
  crowd = world.crowd
  light = world.spotlight
  time = world.time()
  @players.each((k, edit figure) => {
    body = crowd.bodies.items()[k]
    figure = Figure {
      at: lens.to_picture(body.at),
      velocity: body.velocity.rotate(lens.east),
      color: colors.of(crowd.minds.items()[k]),
      quirk: strolling.quirk(PlayerId(k), 4),
    }

    if light.is_on { light_up(edit figure, light.links.items()[k], time) }
  })
}

// Those who depend on the picked player glow, and everyone else is dimmed. The picked one presses
// hard enough to leave a trail even at a sprint.
fn light_up(edit figure: Figure, links: Links, time: F32) {
  if links == spotlight.unlinked {
    (figure.color, figure.boldness) = (figure.color * 0.3, 0.6)
  } else {
    (figure.color, figure.boldness) = (colors.lit(links, time), if links == 0 { 200 } else { 2.5 })
  }
}
