fn upright(places: [F32]) -> Lines {
  var lines = Lines()
  for x in places { lines.draw(vec2(x, -10), vec2(x, 10)) }
  lines
}

fn places_of(lines: Lines) -> List<Int> {
  lines.all.map(line => line.span.from.x.round().to_int() else 999)
}

// The ends of the line through two places, to the nearest centimeter and from left to right.
fn ends_of(x: F32, y: F32, other_x: F32, other_y: F32) -> Text {
  line = Line.through(vec2(x, y), vec2(other_x, other_y)) else return "none"
  ends = [line.span.from, line.span.to].map(
    end => ((end.x * 100).round().to_int() else 0, (end.y * 100).round().to_int() else 0)
  )
  ends.sorted().map(((across, down)) => "{across},{down}").join(" ")
}

test ends_of {
  0, 0, 0, 1           => "0,-10500 0,10500"
  20, 30, 19.5, 30     => "-16500,3000 16500,3000"
  10, 0, 11, 1         => "-9500,-10500 11500,10500"
  -330, -210, 330, 210 => "-16500,-10500 16500,10500"
  // Both places are outside the fence, on the same side.
  -300, 5, -200, 5     => "-16500,500 16500,500"
  160, 105, 165, 100   => "16000,10500 16500,10000"
  165, 0, 165, 10      => "none"
  170, 0, 170, 10      => "none"
  160, 115, 175, 100   => "none"
  5, 5, 5, 5           => "none"
}

test "a fourth line is refused, and so is one that misses the playground" {
  var lines = upright([0, 50])
  expect lines.draw(vec2(0, 106), vec2(10, 106)) fails Refusal.misses
  lines.draw(vec2(0, 104), vec2(10, 104))
  expect lines.draw(vec2(-50, 0), vec2(-50, 10)) fails Refusal.too_many
  expect lines.all.size == 3
}

// The old lines are upright, at 0 and 50. The new one meets the top and bottom fences here.
fn is_too_close(top: F32, bottom: F32) -> Bool {
  var lines = upright([0, 50])
  lines.draw(vec2(top, -105), vec2(bottom, 105)) catch refusal { return refusal == :too_close }
  false
}

test is_too_close {
  0, 0       => true
  2, 2       => true
  1.9, -1.9  => true
  48.1, 51.9 => true
  2.1, 2.1   => false
  0, 2.1     => false
  -2.1, 0    => false
  0, 50      => false
}

test "a slanting line is too close to its twin, whichever way it's drawn" {
  var lines = Lines()
  lines.draw(vec2(0, 0), vec2(10, 10))
  expect lines.draw(vec2(12.6, 10), vec2(2.6, 0)) fails Refusal.too_close
  lines.draw(vec2(13, 10), vec2(3, 0))
}

fn left_by_tap(x: F32, y: F32) -> List<Int> {
  var lines = upright([0, 6, -6])
  expect lines.rub_out_near(vec2(x, y), 5) == (lines.all.size == 2)
  places_of(lines)
}

test left_by_tap {
  2.9, 0  => [6, -6]
  3.1, 0  => [0, -6]
  3, 0    => [0, -6]
  -3, 0   => [0, 6]
  10.9, 0 => [0, -6]
  11.1, 0 => [0, 6, -6]
  0, 109  => [6, -6]
  0, 111  => [0, 6, -6]
}

test "a tap where two lines cross rubs out the newer" (x: i8, y: i8, angle: u8) {
  at = vec2(F32(x), F32(y) / 2)
  var lines = Lines()
  lines.draw(at, at + shading.direction(F32(angle)) * 30)
  older = copy lines
  lines.draw(at, at + shading.direction(F32(angle) + 1) * 30)
  expect lines.rub_out_near(at, 5) and lines == older
}

test "lines are rubbed out from the newest back, until there are none" {
  var lines = upright([0, 50, -50])
  expect lines.rub_out_newest() and places_of(lines) == [0, 50]
  expect lines.rub_out_newest() and lines.rub_out_newest()
  expect not lines.rub_out_newest() and not lines.rub_out_near(Vec2.zero(), 5)
}

test "lines part the courts, even beyond the fence, and a place on one is on just one side" {
  lines = upright([0, 50, -50])
  courts = [F32(-70), -20, 20, 70].map(x => lines.court_of(vec2(x, 0)))
  expect Set.of(courts).size == 4
  expect [F32(-700), -20, 20, 700].map(x => lines.court_of(vec2(x, 300))) == courts
  expect courts[1..3].has(lines.court_of(vec2(0, 40)))
}
