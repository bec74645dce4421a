import shading { Vec2 }

const window = vec2(800, 500)

fn under(zoom: Zoom, pixel: Vec2) -> Vec2 { zoom.applied_to(Lens.fitting(window)).to_yard(pixel) }

test "what's under the pointer stays there as the view zooms in" {
  var zoom = Zoom()
  before = under(zoom, vec2(600, 100))
  zoom.follow(Motion { x: 600, y: 100, scale: 8 }, 800, 500)
  expect zoom.scale() == 8 and zoom.pace() == 0.25
  expect (under(zoom, vec2(600, 100)) - before).length() < 0.01
}

test "a drag carries the ground with it, but can't lose the playground" {
  var zoom = Zoom()
  zoom.follow(Motion { x: 400, y: 250, scale: 4 }, 800, 500)
  before = under(zoom, vec2(400, 250))
  zoom.follow(Motion { x: 450, y: 230, dx: 50, dy: -20 }, 800, 500)
  expect (under(zoom, vec2(450, 230)) - before).length() < 0.01

  zoom.follow(Motion { x: 0, y: 0, dx: 9000, dy: 9000 }, 800, 500)
  expect (under(zoom, vec2(0, 0)) - under(Zoom(), vec2(0, 0))).length() < 0.01
}
