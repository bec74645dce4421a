// What the canvas shows of the crowd.
import shading { vec2 }
import test_tabs { BrowserTab, TestColor, css, wait }
import ../ribbons
import ./controls { tap }
import ./pixels { colors_around, draw_frames, is_asphalt, is_ribbon, is_wanderer, scattered_colors }
import ./tabs { followers, open_playground, start_of }

with test_tabs

test "a cloud of players drifts over the asphalt" {
  set_time_limit(20m)
  tab = open_playground()
  draw_frames(tab, 2)
  expect colors_around(tab, 320, 190).count(is_wanderer) > 5
  expect colors_around(tab, 70, 35).all(is_asphalt)
}

fn brightness_around(tab: BrowserTab, x: F64, y: F64) -> Int {
  colors_around(tab, x, y).sum(color => Int(color.r) + color.g + color.b) / 75
}

test "chalk builds up under the crowd, and nowhere else" {
  set_time_limit(20m)
  tab = open_playground()
  draw_frames(tab, 1)
  at_first = brightness_around(tab, 320, 190)
  draw_frames(tab, 8)
  expect brightness_around(tab, 320, 190) > at_first + 5
  expect colors_around(tab, 70, 35).all(is_asphalt)
}

test "each ribbon is drawn at its holder" {
  set_time_limit(20m)
  tab = open_playground()
  draw_frames(tab, 2)
  for holder in ribbons.Ribbons().holders {
    // A ribbon begins by trailing toward the middle.
    (x, y) = start_of(holder)
    inward = vec2(F32(320 - x), F32(190 - y)).normalize_or_zero() * 5
    expect colors_around(tab, x + F64(inward.x), y + F64(inward.y)).any(is_ribbon)
  }
}

fn is_shirt(color: TestColor) -> Bool { color.b > 150 }

test "from close up, players are separate figures with ground between them" {
  set_time_limit(20m)
  tab = open_playground()
  wait(100ms)
  for _ in 0..5 { tab.click("Zoom in") }
  expect tab.is_disabled("Zoom in")

  draw_frames(tab, 1)
  samples = scattered_colors(tab)
  expect samples.count(is_shirt) >= 2 and samples.count(is_asphalt) > 100

  tab.click("Show all")
  expect tab.is_disabled("Zoom out")
}

fn is_lace(color: TestColor) -> Bool { color.g > 90 and color.g > Int(color.b) + 10 }

// After the first shout, the top left house makes dragons that meet in its middle, and the bottom
// right one makes a hollow snowflake.
test "triangles add up to laces, with bare ground between them" {
  set_time_limit(20m)
  tab = open_playground()
  wait(100ms)
  tab.click("Triangle")
  tap(tab, 320, 190)
  wait(10s)
  draw_frames(tab, 3)
  expect followers(tab) == [0, 0, 100_000, 0, 0]
  expect colors_around(tab, 150, 108).count(is_lace) > 12
  expect colors_around(tab, 480, 260).all(is_asphalt)
  expect colors_around(tab, 235, 190).all(is_asphalt)
}

// How many places are paler than any wanderer's own color, of 120 on each of these circles round
// the playground's center. A few may be in a ribbon's halo.
fn pale_around_center(tab: BrowserTab, radii: [Int]) -> Int {
  places = radii.flat_map(
    radius => List.filled_by(120, k => shading.direction(F32(k) * 0.05236) * F32(radius))
  )
  places.count(out => {
    color = tab.color_at(css("canvas"), 320 + F64(out.x), 190 + F64(out.y))
    color.g > 70 and color.g * 10 > color.b * 9
  })
}

// The rule is the one that they already obey, and the teacher's own rings stop at 42 pixels.
test "players flash as they hear a shout, and not before or for long" {
  set_time_limit(20m)
  tab = open_playground()
  wait(100ms)
  tab.click("Wander")
  tap(tab, 320, 190)
  wait(1.5s)
  draw_frames(tab, 2)
  expect pale_around_center(tab, [60, 70, 80]) > 20
  expect pale_around_center(tab, [15, 20, 25]) < 8
  expect pale_around_center(tab, [110, 115, 120]) < 8
}
