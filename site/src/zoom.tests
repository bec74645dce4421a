const window = vec2(800, 500)

fn under(zoom: Zoom, pixel: Vec2) -> Vec2 { zoom.lens().to_yard(pixel) }

test "what's under the pointer stays there as the view zooms in" {
  var zoom = Zoom(window)
  before = under(zoom, vec2(600, 100))
  zoom.follow(Motion { x: 600, y: 100, scale: 8 }, 800, 500)
  expect zoom.scale() == 8 and zoom.pace() == 0.25
  expect (under(zoom, vec2(600, 100)) - before).length() < 0.01
}

test "a drag carries the ground with it, but can't lose the playground" {
  var zoom = Zoom(window)
  zoom.follow(Motion { x: 400, y: 250, scale: 4 }, 800, 500)
  before = under(zoom, vec2(400, 250))
  zoom.follow(Motion { x: 450, y: 230, dx: 50, dy: -20 }, 800, 500)
  expect (under(zoom, vec2(450, 230)) - before).length() < 0.01

  zoom.follow(Motion { x: 0, y: 0, dx: 9000, dy: 9000 }, 800, 500)
  expect (under(zoom, vec2(0, 0)) - under(Zoom(window), vec2(0, 0))).length() < 0.01
}

type Side = Int where 200 <= it <= 4000

// The person zooms and drags, and then the window changes to this size.
data Change { scale: u8, x: u8, y: u8, dx: i8, dy: i8, width: Side, height: Side }

fn middle_of(lens: Lens) -> Vec2 { lens.to_yard(lens.size / 2) }

// A view can't show ground that the whole picture doesn't, so its middle keeps this far inside.
fn nearest_middle_to(ground: Vec2, whole: Lens, scale: F32) -> Vec2 {
  margin = whole.size / (2 * scale)
  (one, other) = (whole.to_yard(margin), whole.to_yard(whole.size - margin))
  vec2(
    ground.x.clamp(min(one.x, other.x), max(one.x, other.x)),
    ground.y.clamp(min(one.y, other.y), max(one.y, other.y)),
  )
}

test "a new size keeps the zoom, and moves the middle no further than the view's limits require" (
  changes: List<Change>,
) {
  var zoom = Zoom(window)
  for change in changes {
    motion = Motion {
      x: F64(change.x),
      y: F64(change.y),
      dx: F64(change.dx),
      dy: F64(change.dy),
      scale: F64(change.scale) / 32,
    }

    zoom.follow(motion, 255, 255)
    (scale, middle) = (F32(zoom.scale()), middle_of(zoom.lens()))

    size = vec2(F32(change.width), F32(change.height))
    zoom.resize(size)
    (lens, whole) = (zoom.lens(), Lens.fitting(size))
    expect lens.size == size and lens.east == whole.east * scale
    expect (middle_of(lens) - nearest_middle_to(middle, whole, scale)).length() < 0.002
    expect scale > 1 or lens == whole
  }
}
