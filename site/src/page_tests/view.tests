// Moving the view by the wheel, a pinch or a drag, and keeping it as the window's size changes.
import test_tabs { BrowserTab, css, open_tab, wait }
import ./controls {
  drag, fumble_a_pinch, lift_both_fingers, pick_someone, put_finger, resize_to, slide_finger,
  spread_fingers, tap,
}
import ./pixels { draw_frames, shows_ring_at }
import ./tabs { followers, has_card, is_pressed, open_playground, player_on_card, shout_spot }

with test_tabs

// The words of a shout at this place will show how the view moves.
fn open_with_shout_at(x: F64, y: F64) -> BrowserTab {
  tab = open_playground()
  wait(100ms)
  tap(tab, x, y)
  wait(200ms)
  expect shout_spot(tab) == (x, y)
  tab
}

// A test's wheel turns in the middle of the window, and each turn zooms by 1.35.
test "the wheel zooms in and out, and no further out than the whole playground" {
  set_time_limit(20m)
  tab = open_with_shout_at(360, 220)
  for _ in 0..2 { tab.scroll_by(css("canvas"), 0, -100) }
  wait(200ms)
  expect shout_spot(tab) == (393, 236)

  tab.scroll_by(css("canvas"), 0, 100)
  wait(200ms)
  expect shout_spot(tab) == (374, 227)

  for _ in 0..3 { tab.scroll_by(css("canvas"), 0, 100) }
  wait(200ms)
  expect shout_spot(tab) == (360, 220) and tab.is_disabled("Zoom out")
}

test "a drag carries the ground along, and doesn't shout" {
  set_time_limit(20m)
  tab = open_with_shout_at(320, 200)
  tab.click("Midway")
  tab.press("+")
  drag(tab, 200, 220, 250, 250)
  wait(500ms)
  expect shout_spot(tab) == (370, 230) and followers(tab)[1] == 0
}

// Zoomed in eight times, four seconds are one of the game's. The count may be 200 ms old, so its
// bounds are how many have heard after 0.8 and 1.1 seconds.
test "time slows as the view closes in" {
  set_time_limit(20m)
  (zooms, time) = each((0, 1s), (3, 4s))
  tab = open_playground()
  wait(100ms)
  for _ in 0..zooms { tab.press("+") }
  tab.click("Midway")
  tap(tab, 320, 200)
  wait(time)
  expect 6000 < followers(tab)[1] < 15_000
}

// ## Pinches

test "a pinch zooms about the fingers, and neither shouts nor picks" {
  set_time_limit(20m)
  tab = open_with_shout_at(300, 220)
  tab.click(each("Midway", "Pick"))
  spread_fingers(tab, from: (200, 280), to: (160, 320), y: 170)
  lift_both_fingers(tab)
  wait(500ms)
  expect shout_spot(tab) == (240 + 60 * 2, 170 + 50 * 2)
  expect followers(tab)[1] == 0 and not has_card(tab)
}

test "a pinch keeps the picked player, though one finger lifts first and the other slides on" {
  set_time_limit(20m)
  tab = open_with_shout_at(300, 220)
  pick_someone(tab)
  picked = player_on_card(tab)
  spread_fingers(tab, from: (200, 280), to: (160, 320), y: 170)
  tab.finger_up(finger: 1)
  slide_finger(tab, 322, 170, finger: 2)
  tab.finger_up(finger: 2)
  wait(500ms)
  expect player_on_card(tab) == picked

  // The finger that's left carries the ground along, as it does when a rule is chosen.
  expect shout_spot(tab) == (240 + 60 * 2 + 2, 170 + 50 * 2)
}

// There's no GPU here, but a shout or a pick would still stop the lessons. A tab that takes touches
// is slow to open, so the pinches share one.
test "once two fingers are down, nothing shouts or picks until all have lifted" {
  set_time_limit(10m)
  tab = open_tab("/")
  tool = each("Midway", "Pick")
  tab.click(tool)
  for seed in 0..16 {
    fumble_a_pinch(tab, u8(seed))
    expect is_pressed(tab, "Shout automatically")

    // The next finger drags a player, or taps.
    put_finger(tab, 100, 200)
    if tool == "Pick" { slide_finger(tab, 150, 200) }
    tab.finger_up()
    expect not is_pressed(tab, "Shout automatically")
    tab.press("a")
  }
}

// ## A change in the window's size

fn is_shout_near(tab: BrowserTab, x: F64, y: F64) -> Bool {
  (shout_x, shout_y) = shout_spot(tab)
  (shout_x - x).abs() <= 2 and (shout_y - y).abs() <= 2
}

// The words of a shout mark the ground that's in the middle.
test "turning a phone keeps the picked player in sight, and turning it back brings the view back" {
  set_time_limit(20m)
  tab = open_playground()
  tab.resize(390, 760)
  wait(100ms)
  tab.click("Triangle")
  tap(tab, 195, 360)
  wait(12s)
  for (key, times) in [("+", 3), ("up", 16), ("left", 12)] {
    for _ in 0..times { tab.press(key) }
  }

  tab.click("Pick")
  tap(tab, 195, 380)
  wait(1.2s)
  expect tab.texts(css(".player-card h2")) == ["Suki G no. 326"]

  // They stand 43 pixels left of the middle and 100 above it. That turns with the playground, and
  // shrinks to six sevenths.
  resize_to(tab, 760, 390)
  draw_frames(tab, 1)
  expect shows_ring_at(tab, 380 - 86, 195 + 37, within: 15)

  resize_to(tab, 390, 760)
  draw_frames(tab, 1)
  expect shows_ring_at(tab, 195 - 43, 380 - 100, within: 15)

  tab.click("Wander")
  tap(tab, 195, 380)
  for (width, height) in [(760, 390), (390, 760)] {
    resize_to(tab, width, height)
    expect is_shout_near(tab, F64(width) / 2, F64(height) / 2)
  }

  for _ in 0..3 { tab.click("Zoom out") }
  expect tab.is_disabled("Zoom out")
}

test "at the closest zoom a wider window keeps the same ground in the middle, and 0 stays whole" {
  set_time_limit(20m)
  tab = open_playground()
  wait(100ms)
  spread_fingers(tab, from: (196, 204), to: (60, 340), y: 120)
  lift_both_fingers(tab)
  tab.click("Wander")
  tap(tab, 320, 200)
  wait(200ms)

  resize_to(tab, 720, 400)
  expect is_shout_near(tab, 360, 200) and tab.is_disabled("Zoom in")

  // That ground is 72.7 meters west of the center and 42.2 north. On its side, the whole playground
  // has 1.82 pixels to a meter, and its center at (195, 361).
  tab.press("0")
  resize_to(tab, 390, 760)
  expect is_shout_near(tab, 272, 229) and tab.is_disabled("Zoom out")
}
