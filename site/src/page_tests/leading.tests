// Dragging a player about.
import random
import shading { vec2 }
import test_tabs { BrowserTab, css, wait }
import ../lag { Lag }
import ../roster
import ./controls {
  drag, lift_both_fingers, move_to, press_at, press_keys, put_finger, slide_finger, spread_fingers,
  tap, tool_keys,
}
import ./pixels { colors_around, draw_frames, is_asphalt, is_white, shows_ring_at }
import ./tabs {
  SlowGpu, followers, is_pressed, open_playground, open_with_chalk, player_on_card, shout_spot,
  start_of, words_shown,
}

with test_tabs

// The card names this player, and the next frame has their ring here.
fn expect_picked_at(tab: BrowserTab, player: roster.PlayerId, x: F64, y: F64) {
  expect player_on_card(tab) == player
  draw_frames(tab, 1)
  expect shows_ring_at(tab, x, y)
}

// The red in ten pixels, one above another.
fn redness_down(tab: BrowserTab, x: F64) -> Int {
  List.filled_by(10, k => tab.color_at(css("canvas"), x, F64(65 + k)).r).sum()
}

test "a player can be dragged into an empty corner, and leaves a dusty chalk trail on the way" {
  set_time_limit(20m)
  tab = open_playground()
  wait(100ms)
  tab.click("Pick")
  (x, y) = start_of(146)
  press_at(tab, x, y)
  move_to(tab, 70, 40)
  wait(3s)
  draw_frames(tab, 1)
  expect colors_around(tab, 64, 40).any(is_white)
  expect colors_around(tab, 70, 65).all(is_asphalt)
  (bare_beside, bare_away) = (redness_down(tab, 66), redness_down(tab, 48))

  // The player runs straight down, and their ring goes with them.
  move_to(tab, 70, 120)
  draw_frames(tab, 8)
  expect not colors_around(tab, 64, 40).any(is_white)
  expect colors_around(tab, 70, 65).any(color => color.r > color.b)

  // The trail is two pixels wide, so what's four pixels from its middle is dust.
  expect redness_down(tab, 66) >= bare_beside + 20
  expect redness_down(tab, 48) == bare_away
}

// The triangle is round player 146, and its sharpest corner is level with them.
test "on the GPU too, a player who's dragged past a sharp corner stops in it" {
  set_time_limit(20m)
  tab = open_with_chalk()
  (x, y) = start_of(146)
  for (one, other) in [
    ((400.0, 0.0), (x - 30, -12.0)),
    ((400.0, 0.0), (x - 30, 12.0)),
    ((x - 30, -12.0), (x - 30, 12.0)),
  ] {
    drag(tab, one.0, y + one.1, other.0, y + other.1)
  }

  tab.click("Pick")
  press_at(tab, x, y)
  move_to(tab, 630, y)
  wait(3s)
  expect_picked_at(tab, 146, 400, y)
}

// ## Whom a drag takes

// Player 75 is older, and stands within a fingertip of 531, but not of the tap that picks them.
test "a drag from the picked player takes them, though someone older stands beside them" {
  set_time_limit(20m)
  tab = open_playground()
  wait(100ms)
  tab.click("Pick")
  tap(tab, 299, 77)
  wait(300ms)
  picked = player_on_card(tab)
  expect picked == 531

  (x, y) = start_of(picked)
  press_at(tab, x, y)
  move_to(tab, 70, 40)
  wait(3s)
  expect_picked_at(tab, picked, 70, 40)
}

// Yuki T is picked, and is sprinting off with a ribbon. Their ring is at (279, 191).
const yuki = 44_909

fn open_with_runner() -> BrowserTab {
  tab = open_playground()
  wait(100ms)
  tab.click("Chase")
  tap(tab, 320, 190)
  wait(10s)
  tab.click("Pick")
  tap(tab, 320, 190)
  wait(300ms)
  tab.click("Give them a ribbon")
  wait(1.2s)
  expect player_on_card(tab) == yuki
  tab
}

// The game is slow to set up, so each later press is where the last drag has just let them go.
test "a drag that's pressed on a running player takes them after a pause, by mouse or by finger" {
  set_time_limit(20m)
  tab = open_with_runner()
  var (x, y) = (279.0, 191.0)
  for (pause, to_x, to_y) in [(300ms, 100.0, 280.0), (500ms, 150.0, 240.0), (2s, 200.0, 200.0)] {
    press_at(tab, x, y)
    wait(pause)
    (x, y) = (to_x, to_y)
    move_to(tab, x, y)
    wait(2.2s)
    expect_picked_at(tab, yuki, x, y)
    tab.pointer_up()
  }

  put_finger(tab, x, y)
  wait(500ms)
  slide_finger(tab, 240, 160)
  wait(1.5s)
  expect_picked_at(tab, yuki, 240, 160)
}

test "a press on the picked player that becomes a pinch leads nobody, and a drag elsewhere takes another" {
  set_time_limit(20m)
  tab = open_with_runner()
  spread_fingers(tab, from: (279, 339), to: (249, 369), y: 191, pause: 300ms)
  wait(1s)
  expect tab.is_enabled("Zoom out") and player_on_card(tab) == yuki
  for x in [249.0, 309.0, 369.0] {
    draw_frames(tab, 1)
    expect not shows_ring_at(tab, x, 191)
  }

  lift_both_fingers(tab)
  tab.press("0")
  press_at(tab, 500, 120)
  move_to(tab, 480, 140)
  wait(2s)
  expect player_on_card(tab) != yuki
  draw_frames(tab, 1)
  expect shows_ring_at(tab, 480, 140)
}

// Player 531 is held at (130, 150), far from their place in the cloud. They'll run off as soon as
// they're let go.
fn open_holding_player() -> BrowserTab {
  tab = open_playground()
  wait(100ms)
  tab.click("Pick")
  press_at(tab, 299, 77)
  move_to(tab, 130, 150)
  wait(2s)
  expect player_on_card(tab) == 531
  tab
}

// Led at 90 meters a second, they're 43 pixels on when the key stops the game.
test "a press that waits behind a key goes by where the picked player was drawn"
    with Lag = SlowGpu {} {
  set_time_limit(20m)
  tab = open_holding_player()
  move_to(tab, 400, 150)
  wait(300ms)
  tab.pointer_up()
  tab.press("5")
  tab.click("Pick")
  wait(300ms)
  press_at(tab, 173 - 10, 150)
  move_to(tab, 130, 150)
  wait(2.5s)
  expect_picked_at(tab, 531, 130, 150)
}

// ## Keys during a drag

// A fingertip reaches 12.6 pixels. Each key comes once before the first move, and once after it.
test "a drag that's pressed by the picked player leads them, through any pause and any tool's key" {
  set_time_limit(80m)
  tab = open_holding_player()
  var luck = random.new(1), at = vec2(130, 150)
  keys = tool_keys.filter(((_, tool)) => tool != "Pick")
  for k, (early_key, _) in keys {
    tab.pointer_up()
    tab.click("Pick")
    pressed = at + shading.direction(F32(luck.below(360))) * F32(luck.below(13))
    press_at(tab, F64(pressed.x), F64(pressed.y))
    wait(100ms * luck.below(12))
    tab.press(early_key)
    move_to(tab, 200, 170)
    wait(100ms)

    (late_key, tool) = keys[(k + 1) % keys.size]
    tab.press(late_key)
    at = vec2(F32(160 + luck.below(40)), if at.y > 170 { 130 } else { 210 })
    move_to(tab, F64(at.x), F64(at.y))
    wait(1.5s)
    expect_picked_at(tab, 531, F64(at.x), F64(at.y))
    expect is_pressed(tab, tool)
  }
}

test "a drag goes on leading through R and 4, and Chase is the tool from the next press" {
  set_time_limit(20m)
  tab = open_playground()
  wait(100ms)
  tab.click("Pick")
  tap(tab, 320, 190)
  wait(300ms)
  picked = player_on_card(tab)
  (x, y) = start_of(picked)
  press_at(tab, x, y)
  move_to(tab, 250, 200)
  wait(300ms)
  press_keys(tab, "r 4")
  wait(200ms)
  expect words_shown(tab) == ["Chase a ribbon!"] and is_pressed(tab, "Chase")

  spot = shout_spot(tab)
  move_to(tab, 120, 290)
  wait(1.8s)
  expect_picked_at(tab, picked, 120, 290)
  expect shout_spot(tab) == spot

  wait(500ms)
  tab.pointer_up()
  wait(200ms)
  expect words_shown(tab).is_empty()

  tap(tab, 320, 250)
  wait(200ms)
  expect words_shown(tab) == ["Chase a ribbon!"]

  press_at(tab, 120, 290)
  move_to(tab, 90, 260)
  wait(1.5s)
  expect player_on_card(tab) == picked
  draw_frames(tab, 1)
  expect not shows_ring_at(tab, 90, 260)
}

test "a drag takes the player whom it was pressed on, though Esc or P comes before its first move" {
  set_time_limit(20m)
  (key, card_meanwhile) = each(("escape", List<Text>()), ("p", ["Esme D no. 172"]))
  tab = open_playground()
  wait(100ms)
  tab.click("Pick")
  tap(tab, 320, 190)
  wait(300ms)
  expect tab.texts(css(".player-card h2")) == ["Kaia W no. 1,071"]

  press_at(tab, 320, 190)
  wait(300ms)
  tab.press(key)
  wait(500ms)
  expect tab.texts(css(".player-card h2")) == card_meanwhile

  move_to(tab, 130, 150)
  wait(2s)
  expect_picked_at(tab, 1070, 130, 150)
}

test "P turns a drag of the view into a lead, of whoever is under the pointer" {
  set_time_limit(20m)
  tab = open_playground()
  wait(100ms)
  tab.click("Midway")
  press_at(tab, 320, 190)
  move_to(tab, 300, 190)
  wait(200ms)
  tab.press("p")
  wait(500ms)
  expect tab.texts(css(".player-card h2")) == ["Yuki A no. 25"]

  move_to(tab, 130, 150)
  wait(2s)
  expect_picked_at(tab, 584, 130, 150)
  tab.pointer_up()
  wait(300ms)
  expect is_pressed(tab, "Pick") and followers(tab) == [0, 0, 0, 0, 100_000]
}

test "a press with Pick that's lifted after a key has chosen another tool picks, and doesn't shout" {
  set_time_limit(20m)
  tab = open_playground()
  wait(100ms)
  tab.click("Pick")
  (x, y) = start_of(146)
  press_at(tab, x, y)
  tab.press("5")
  wait(100ms)
  spot = shout_spot(tab)
  tab.pointer_up()
  wait(300ms)
  expect player_on_card(tab) == 146 and shout_spot(tab) == spot
}

test "a second finger ends a lead when it moves, and not as it comes down" {
  set_time_limit(20m)
  tab = open_holding_player()
  tab.pointer_up()
  put_finger(tab, 130, 150, finger: 1)
  slide_finger(tab, 110, 150, finger: 1)
  put_finger(tab, 200, 150, finger: 2)
  wait(700ms)
  expect_picked_at(tab, 531, 110, 150)

  slide_finger(tab, 190, 150, finger: 2)
  wait(600ms)
  draw_frames(tab, 1)
  expect not shows_ring_at(tab, 110, 150)
}

// After each ending, they run back toward the cloud.
test "cancelling, pinching and Esc each end a lead, after a key has chosen another tool too" {
  set_time_limit(20m)
  tab = open_holding_player()
  tab.pointer_up()
  put_finger(tab, 130, 150, finger: 1)
  slide_finger(tab, 110, 150, finger: 1)
  tab.press("5")
  wait(700ms)
  draw_frames(tab, 1)
  expect shows_ring_at(tab, 110, 150)

  match each("cancel", "pinch", "escape") {
    "cancel" => tab.cancel_touch()
    "pinch" => {
      put_finger(tab, 200, 150, finger: 2)
      slide_finger(tab, 190, 150, finger: 2)
    }
    else => {
      tab.press("escape")
      slide_finger(tab, 110, 151, finger: 1)
    }
  }

  wait(600ms)
  draw_frames(tab, 1)
  expect not shows_ring_at(tab, 110, 150)
}
