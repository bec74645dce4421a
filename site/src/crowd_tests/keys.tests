// Where in the whole crowd a key shouts or picks.
import shading { Vec2, vec2 }
import extra/gestures { Motion }
import ../lens { Lens }
import ../world { World }
import ../zoom { Zoom }
import ./playing { Doublings }

fn is_in_view(at: Vec2, lens: Lens) -> Bool {
  pixel = lens.to_picture(at)
  0 <= pixel.x <= lens.size.x and 0 <= pixel.y <= lens.size.y
}

// A key acts where a player stands, and in view unless nobody is.
fn expect_keys_to_act_in(lens: Lens, edit world: World) {
  bodies = world.crowd.bodies.read()
  is_empty = not bodies.any(body => is_in_view(body.at, lens))
  spot = world.somewhere_in_view(lens).read()[0]
  expect bodies.any(body => body.at == spot)
  expect if is_empty { spot == world.somewhere_in_crowd() } else { is_in_view(spot, lens) }

  world.pick_in_view(spot, lens)
  picked = world.spotlight.picked() else panic("nobody")
  expect is_empty or is_in_view(bodies[picked].at, lens)
}

test "the keys act in view, at any zoom and place" (
  doublings: Doublings,
  x: u8,
  y: u8,
  is_tall: Bool,
) {
  set_time_limit(10m)
  var world = World(), zoomed = Zoom(if is_tall { vec2(375, 667) } else { vec2(640, 400) })
  zoomed.follow(Motion { x: F64(x), y: F64(y), scale: F64(2.pow(doublings)) }, 255, 255)
  expect_keys_to_act_in(zoomed.lens(), edit world)
}

// Most of those within a fingertip of them are out of view, and some of those are older.
test "the keys find a few players who are barely in view, at any edge of the crowd" {
  set_time_limit(10m)
  var world = World()
  outward = each(vec2(1, 0), vec2(-1, 0), vec2(0, 1), vec2(0, -1))
  reaches = world.crowd.bodies.read().map(body => (body.at.dot(outward) * 1000).to_int() else 0)
  edge = F32(reaches.sorted()[100_000 - each(1, 3, 30)]) / 1000 - 0.01
  lens = Lens {
    size: vec2(400, 400),
    origin: vec2(200, 200) - outward * (200 + edge),
    east: vec2(1, 0),
  }

  expect_keys_to_act_in(lens, edit world)
}
