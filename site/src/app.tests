import random
import shading { vec2 }
import test_tabs { BrowserTab, TestColor, becomes_true, css, wait }
import ./lag { Lag }
import ./page_tests/controls {
  View, drag, drag_upright, lift_both_fingers, measure_view, move_to, pick_at_start,
  pick_from_close_up, press_at, press_keys, put_finger, repeat_key, slide_finger, spread_fingers,
  tap, tool_keys,
}
import ./page_tests/pixels {
  colors_around, draw_frames, is_asphalt, is_wanderer, is_white, shows_ring_at,
}
import ./page_tests/tabs {
  SlowGpu, followers, has_card, is_pressed, is_within, open_playground, open_with_chalk,
  player_on_card, says_has_ribbon, shout_spot, snatches_shown, start_of, state_of, window_of,
  words_shown,
}
import ./picking
import ./ribbons
import ./roster
import ./shouts

with test_tabs

fn is_lit(color: TestColor) -> Bool { color.r > 90 and color.r > Int(color.b) + 25 }

// Before any shout, a player who isn't a captain is only picked by those who are younger.
fn count_dependents(chosen: roster.PlayerId) -> Int {
  var lit = Set.of([chosen])
  for player in Int(chosen) + 1..roster.player_count {
    picked = picking.pick(u32(player), shouts.silence)
    if lit.has(picked.first) or lit.has(picked.second) { _ = lit.add(u32(player)) }
  }

  lit.size - 1
}

test "picking a player rings them, tells their secret, and lights up those who depend on them" {
  set_time_limit(20m)
  tab = open_playground()
  wait(100ms)
  tab.click("Pick")
  (x, y) = start_of(146)
  tap(tab, x, y)
  draw_frames(tab, 1)
  expect [-9.0, -4.0, 4.0, 9.0].any(across => colors_around(tab, x + across, y).any(is_white))

  draw_frames(tab, 7)
  expect tab.texts(css(".player-card h2")) == ["Farah D no. 147"]
  expect tab.texts(css(".secret")) == ["Wanders, with an eye on Bea B and Dev B."]
  dependents = count_dependents(146).with_commas()
  expect tab.texts(css(".dependents")) == ["{dependents} players depend on them, 6 directly."]

  expect colors_around(tab, 230, 100).count(is_lit) > 12
  expect colors_around(tab, 290, 280).count(color => is_lit(color) or is_wanderer(color)) < 5

  tab.click("Let them go")
  draw_frames(tab, 6)
  expect tab.count(css(".player-card")) == 0
  expect colors_around(tab, 290, 280).count(is_wanderer) > 5
}

// The red in ten pixels, one above another.
fn redness_down(tab: BrowserTab, x: F64) -> Int {
  List.filled_by(10, k => tab.color_at(css("canvas"), x, F64(65 + k)).r).sum()
}

test "a player can be dragged into an empty corner, and leaves a dusty chalk line on the way" {
  set_time_limit(20m)
  tab = open_playground()
  wait(100ms)
  tab.click("Pick")
  (x, y) = start_of(146)
  press_at(tab, x, y)
  move_to(tab, 70, 40)
  wait(3s)
  draw_frames(tab, 1)
  expect colors_around(tab, 64, 40).any(is_white)
  expect colors_around(tab, 70, 65).all(is_asphalt)
  (bare_beside, bare_away) = (redness_down(tab, 66), redness_down(tab, 48))

  // The player runs straight down, and their ring goes with them.
  move_to(tab, 70, 120)
  draw_frames(tab, 8)
  expect not colors_around(tab, 64, 40).any(is_white)
  expect colors_around(tab, 70, 65).any(color => color.r > color.b)

  // The line is two pixels wide, so what's four pixels from its middle is dust.
  expect redness_down(tab, 66) >= bare_beside + 20
  expect redness_down(tab, 48) == bare_away
}

// Player 75 is older, and stands within a fingertip of 531, but not of the tap that picks them.
test "a drag from the picked player takes them, though someone older stands beside them" {
  set_time_limit(20m)
  tab = open_playground()
  wait(100ms)
  tab.click("Pick")
  tap(tab, 299, 77)
  wait(300ms)
  picked = player_on_card(tab)
  expect picked == 531

  (x, y) = start_of(picked)
  press_at(tab, x, y)
  move_to(tab, 70, 40)
  wait(3s)
  expect_picked_at(tab, picked, 70, 40)
}

// The other tests of snatching run on the CPU. Each holder hears in 0.7 to 2 seconds, and then has
// a head start of three.
test "ribbons are snatched on the GPU too, and the count goes on after another rule is shouted" {
  set_time_limit(20m)
  tab = open_playground()
  wait(100ms)
  tab.click("Chase")
  tap(tab, 320, 190)
  wait(3.5s)
  expect snatches_shown(tab) == 0

  wait(3.3s)
  snatches = snatches_shown(tab)
  expect 4 <= snatches <= 6

  tab.press("2")
  wait(400ms)
  expect followers(tab)[1] > 0 and snatches_shown(tab) >= snatches
}

// ## Chalk lines

// The triangle is round player 146, and its sharpest corner is level with them.
test "on the GPU too, a player who's dragged past a sharp corner stops in it" {
  set_time_limit(20m)
  tab = open_with_chalk()
  (x, y) = start_of(146)
  for (one, other) in [
    ((400.0, 0.0), (x - 30, -12.0)),
    ((400.0, 0.0), (x - 30, 12.0)),
    ((x - 30, -12.0), (x - 30, 12.0)),
  ] {
    drag(tab, one.0, y + one.1, other.0, y + other.1)
  }

  tab.click("Pick")
  press_at(tab, x, y)
  move_to(tab, 630, y)
  wait(3s)
  expect_picked_at(tab, 146, 400, y)
}

// ## Giving a ribbon

// The player may have drifted a little from where they started, and a ribbon may trail any way.
fn shows_ribbon_at(tab: BrowserTab, player: roster.PlayerId) -> Bool {
  (x, y) = start_of(player)
  List.filled_by(21 * 21, k => (k % 21 * 2 - 20, k / 21 * 2 - 20)).any(((across, down)) => {
    color = tab.color_at(css("canvas"), x + F64(across), y + F64(down))
    color.r > 200 and color.g < 130
  })
}

// Player 10 starts with the ribbon that's nearest to 11.
test "the card's button gives the nearest ribbon, which is drawn in their hand, and then no other" {
  set_time_limit(20m)
  tab = open_playground()
  wait(100ms)
  pick_at_start(tab, 10)
  expect says_has_ribbon(tab)
  pick_at_start(tab, 11)
  draw_frames(tab, 1)
  expect not says_has_ribbon(tab) and not shows_ribbon_at(tab, 11) and shows_ribbon_at(tab, 10)

  for _ in 0..2 {
    tab.click("Give them a ribbon")
    wait(300ms)
    expect says_has_ribbon(tab) and player_on_card(tab) == 11
  }

  draw_frames(tab, 1)
  expect [u32(7), 2, 11, 13, 21, 16].all(holder => shows_ribbon_at(tab, holder))
  expect not shows_ribbon_at(tab, 10)
}

// No ribbon can be snatched in a Chase's first three seconds, so the count is 0 unless a gift is in
// it. The card hides the count.
test "on the GPU too, a gift isn't counted, and the card stops telling of it once it's snatched" {
  set_time_limit(20m)
  tab = open_playground()
  wait(100ms)
  tab.click("Chase")
  tap(tab, 320, 190)
  wait(1s)
  tab.click("Pick")
  tap(tab, 320, 190)
  wait(300ms)
  expect tab.has_text(css(".secret"), "Chases") and not says_has_ribbon(tab)
  tab.click("Give them a ribbon")
  wait(300ms)
  expect says_has_ribbon(tab)
  tab.click("Let them go")
  wait(300ms)
  expect snatches_shown(tab) == 0

  press_at(tab, 320, 190)
  move_to(tab, 60, 350)
  wait(300ms)
  expect tab.has_text(css(".secret"), "Chases") and not says_has_ribbon(tab)
  tab.press_in("Give them a ribbon", "enter")
  wait(3s)
  expect says_has_ribbon(tab)
  expect becomes_true(17s, () => not says_has_ribbon(tab))

  tab.press("escape")
  wait(300ms)
  expect snatches_shown(tab) > 0
}

// All six holders are to the right of the line.
test "the card says why a player whose court has no ribbon gets none, until the line is rubbed out" {
  set_time_limit(20m)
  tab = open_with_chalk()
  drag_upright(tab, 130)
  tab.click("Pick")
  tap(tab, 70, 190)
  wait(300ms)
  tab.click("Give them a ribbon")
  wait(300ms)
  expect tab.texts(css(".ribbon-news")) == ["There's no ribbon on their side of the chalk."]

  tab.press("backspace")
  wait(300ms)
  expect not tab.has_text(css(".player-card"), "no ribbon") and not says_has_ribbon(tab)
  tab.click("Give them a ribbon")
  expect becomes_true(1s, () => says_has_ribbon(tab))
}

fn expect_whole_card(tab: BrowserTab) {
  card = tab.bounding_box(css(".player-card"))
  expect is_within(card, window_of(tab))
  expect not tab.overflows_horizontally(css(".give"))

  parts = tab.bounding_boxes(css(".player-card > :not(.let-go)"))
  others = tab.bounding_boxes(css(".let-go, h1, .corner button"))
  for k, part in parts {
    expect is_within(part, card)
    expect not parts[..k].any(other => part.overlaps(other))
    expect not others.any(other => part.overlaps(other))
  }
}

// A young player has a long number.
test "on a phone the card is whole, with a ribbon and without, and its button keeps the focus" {
  set_time_limit(20m)
  tab = open_playground()
  tab.resize(390, 760)
  wait(100ms)
  pick_from_close_up(tab)
  tab.press("0")
  wait(400ms)
  expect player_on_card(tab) > 10_000 and not says_has_ribbon(tab)
  expect_whole_card(tab)

  for _ in 0..tab.count(css("button")) {
    if not tab.is_focused("Give them a ribbon") { tab.press("tab") }
  }

  button = tab.bounding_box("Give them a ribbon")
  tab.press("enter")
  wait(400ms)
  expect says_has_ribbon(tab) and tab.is_focused("Give them a ribbon")
  expect tab.bounding_box("Give them a ribbon") == button
  expect_whole_card(tab)

  // The card is taller now, and the teacher's words still keep clear of it.
  tab.click("Hide")
  for y in [190.0, 206.0] {
    tap(tab, 100, y)
    wait(400ms)
    expect not tab.bounding_box(css(".bubble")).overlaps(tab.bounding_box(css(".player-card")))
  }
}

// The second R is pressed with the lessons on, and the first with them off.
test "R gives a ribbon for good, and leaves the player, the view, the tool and the lessons alone" {
  set_time_limit(20m)
  tab = open_playground()
  wait(100ms)
  pick_at_start(tab, 146)
  wait(1s)
  press_keys(tab, "+ left")
  tab.click("Midway")
  for _ in 0..2 {
    (before, dependents) = (state_of(tab), tab.texts(css(".dependents")))
    tab.press("r")
    wait(300ms)
    expect says_has_ribbon(tab)
    expect state_of(tab) == before and tab.texts(css(".dependents")) == dependents
    tab.press("a")
  }

  wait(10s)
  expect says_has_ribbon(tab) and player_on_card(tab) == 146
  expect measure_view(tab) == View { scale: 2, x: 320 - 64 / 2 }
}

test "a held R gives one ribbon, and no other once that's snatched, until it's pressed again" {
  set_time_limit(20m)
  tab = open_playground()
  wait(100ms)
  tab.click("Chase")
  tap(tab, 320, 190)
  wait(1s)
  tab.click("Pick")
  tap(tab, 320, 190)
  tab.key_down("r")
  wait(300ms)
  expect says_has_ribbon(tab) and tab.has_text(css(".secret"), "Chases")
  for _ in 0..100 {
    if says_has_ribbon(tab) { repeat_key(tab, "r", 1) }
  }

  for _ in 0..5 {
    repeat_key(tab, "r", 1)
    expect not says_has_ribbon(tab)
  }

  tab.key_up("r")
  tab.press("r")
  wait(300ms)
  expect says_has_ribbon(tab)
}

test "with nobody picked, R moves no ribbon, and the lessons go on" {
  set_time_limit(20m)
  tab = open_playground()
  wait(100ms)
  tab.press("r")
  wait(300ms)
  draw_frames(tab, 1)
  expect ribbons.Ribbons().holders.all(holder => shows_ribbon_at(tab, holder))

  expect becomes_true(6s, () => followers(tab)[0] > 0)
  expect is_pressed(tab, "Shout automatically")
}

test "R gives nothing with Ctrl or Cmd, or while the help is open" {
  set_time_limit(20m)
  tab = open_playground()
  wait(100ms)
  pick_at_start(tab, 146)
  press_keys(tab, "ctrl+r meta+r ? r escape")
  wait(500ms)
  expect player_on_card(tab) == 146 and not says_has_ribbon(tab)

  tab.press("r")
  expect becomes_true(1s, () => says_has_ribbon(tab))
}

// The last R comes before its P, so it finds a player who has a ribbon already.
test "R takes its turn after a P that waits for the GPU, whether or not someone was picked"
    with Lag = SlowGpu {} {
  set_time_limit(20m)
  tab = open_playground()
  wait(100ms)
  if each(true, false) { pick_at_start(tab, 146) }
  pick_from_close_up(tab)
  tab.press("r")
  wait(1.5s)
  picked = player_on_card(tab)
  expect picked != 146 and not ribbons.Ribbons().holders.has(picked) and says_has_ribbon(tab)

  press_keys(tab, "left left left left r p")
  wait(1.5s)
  expect player_on_card(tab) != picked and not says_has_ribbon(tab)
}

// ## Leading a player

// The card names this player, and the next frame has their ring here.
fn expect_picked_at(tab: BrowserTab, player: roster.PlayerId, x: F64, y: F64) {
  expect player_on_card(tab) == player
  draw_frames(tab, 1)
  expect shows_ring_at(tab, x, y)
}

// Yuki T is picked, and is sprinting off with a ribbon. Their ring is at (279, 191).
const yuki = 44_909

fn open_with_runner() -> BrowserTab {
  tab = open_playground()
  wait(100ms)
  tab.click("Chase")
  tap(tab, 320, 190)
  wait(10s)
  tab.click("Pick")
  tap(tab, 320, 190)
  wait(300ms)
  tab.click("Give them a ribbon")
  wait(1.2s)
  expect player_on_card(tab) == yuki
  tab
}

// The game is slow to set up, so each later press is where the last drag has just let them go.
test "a drag that's pressed on a running player takes them after a pause, by mouse or by finger" {
  set_time_limit(20m)
  tab = open_with_runner()
  var (x, y) = (279.0, 191.0)
  for (pause, to_x, to_y) in [(300ms, 100.0, 280.0), (500ms, 150.0, 240.0), (2s, 200.0, 200.0)] {
    press_at(tab, x, y)
    wait(pause)
    (x, y) = (to_x, to_y)
    move_to(tab, x, y)
    wait(2.2s)
    expect_picked_at(tab, yuki, x, y)
    tab.pointer_up()
  }

  put_finger(tab, x, y)
  wait(500ms)
  slide_finger(tab, 240, 160)
  wait(1.5s)
  expect_picked_at(tab, yuki, 240, 160)
}

test "a press on the picked player that becomes a pinch leads nobody, and a drag elsewhere takes another" {
  set_time_limit(20m)
  tab = open_with_runner()
  spread_fingers(tab, from: (279, 339), to: (249, 369), y: 191, pause: 300ms)
  wait(1s)
  expect tab.is_enabled("Zoom out") and player_on_card(tab) == yuki
  for x in [249.0, 309.0, 369.0] {
    draw_frames(tab, 1)
    expect not shows_ring_at(tab, x, 191)
  }

  lift_both_fingers(tab)
  tab.press("0")
  press_at(tab, 500, 120)
  move_to(tab, 480, 140)
  wait(2s)
  expect player_on_card(tab) != yuki
  draw_frames(tab, 1)
  expect shows_ring_at(tab, 480, 140)
}

// Player 531 is held at (130, 150), far from their place in the cloud. They'll run off as soon as
// they're let go.
fn open_holding_player() -> BrowserTab {
  tab = open_playground()
  wait(100ms)
  tab.click("Pick")
  press_at(tab, 299, 77)
  move_to(tab, 130, 150)
  wait(2s)
  expect player_on_card(tab) == 531
  tab
}

// A fingertip reaches 12.6 pixels. Each key comes once before the first move, and once after it.
test "a drag that's pressed by the picked player leads them, through any pause and any tool's key" {
  set_time_limit(80m)
  tab = open_holding_player()
  var luck = random.new(1), at = vec2(130, 150)
  keys = tool_keys.filter(((_, tool)) => tool != "Pick")
  for k, (early_key, _) in keys {
    tab.pointer_up()
    tab.click("Pick")
    pressed = at + shading.direction(F32(luck.below(360))) * F32(luck.below(13))
    press_at(tab, F64(pressed.x), F64(pressed.y))
    wait(100ms * luck.below(12))
    tab.press(early_key)
    move_to(tab, 200, 170)
    wait(100ms)

    (late_key, tool) = keys[(k + 1) % keys.size]
    tab.press(late_key)
    at = vec2(F32(160 + luck.below(40)), if at.y > 170 { 130 } else { 210 })
    move_to(tab, F64(at.x), F64(at.y))
    wait(1.5s)
    expect_picked_at(tab, 531, F64(at.x), F64(at.y))
    expect is_pressed(tab, tool)
  }
}

// Led at 90 meters a second, they're 43 pixels on when the key stops the game.
test "a press that waits behind a key goes by where the picked player was drawn"
    with Lag = SlowGpu {} {
  set_time_limit(20m)
  tab = open_holding_player()
  move_to(tab, 400, 150)
  wait(300ms)
  tab.pointer_up()
  tab.press("5")
  tab.click("Pick")
  wait(300ms)
  press_at(tab, 173 - 10, 150)
  move_to(tab, 130, 150)
  wait(2.5s)
  expect_picked_at(tab, 531, 130, 150)
}

test "a drag goes on leading through R and 4, and Chase is the tool from the next press" {
  set_time_limit(20m)
  tab = open_playground()
  wait(100ms)
  tab.click("Pick")
  tap(tab, 320, 190)
  wait(300ms)
  picked = player_on_card(tab)
  (x, y) = start_of(picked)
  press_at(tab, x, y)
  move_to(tab, 250, 200)
  wait(300ms)
  press_keys(tab, "r 4")
  wait(200ms)
  expect words_shown(tab) == ["Chase a ribbon!"] and is_pressed(tab, "Chase")

  spot = shout_spot(tab)
  move_to(tab, 120, 290)
  wait(1.8s)
  expect_picked_at(tab, picked, 120, 290)
  expect shout_spot(tab) == spot

  wait(500ms)
  tab.pointer_up()
  wait(200ms)
  expect words_shown(tab).is_empty()

  tap(tab, 320, 250)
  wait(200ms)
  expect words_shown(tab) == ["Chase a ribbon!"]

  press_at(tab, 120, 290)
  move_to(tab, 90, 260)
  wait(1.5s)
  expect player_on_card(tab) == picked
  draw_frames(tab, 1)
  expect not shows_ring_at(tab, 90, 260)
}

test "a press with Pick that's lifted after a key has chosen another tool picks, and doesn't shout" {
  set_time_limit(20m)
  tab = open_playground()
  wait(100ms)
  tab.click("Pick")
  (x, y) = start_of(146)
  press_at(tab, x, y)
  tab.press("5")
  wait(100ms)
  spot = shout_spot(tab)
  tab.pointer_up()
  wait(300ms)
  expect player_on_card(tab) == 146 and shout_spot(tab) == spot
}

// After each ending, they run back toward the cloud.
test "cancelling, pinching and Esc each end a lead, after a key has chosen another tool too" {
  set_time_limit(20m)
  tab = open_holding_player()
  tab.pointer_up()
  put_finger(tab, 130, 150, finger: 1)
  slide_finger(tab, 110, 150, finger: 1)
  tab.press("5")
  wait(700ms)
  draw_frames(tab, 1)
  expect shows_ring_at(tab, 110, 150)

  match each("cancel", "pinch", "escape") {
    "cancel" => tab.cancel_touch()
    "pinch" => {
      put_finger(tab, 200, 150, finger: 2)
      slide_finger(tab, 190, 150, finger: 2)
    }
    else => {
      tab.press("escape")
      slide_finger(tab, 110, 151, finger: 1)
    }
  }

  wait(600ms)
  draw_frames(tab, 1)
  expect not shows_ring_at(tab, 110, 150)
}

// ## The card's buttons

// Few depend on a young player. The window has to be 960 pixels wide, where a card this short has
// room beside the heading.
fn pick_short_card(tab: BrowserTab) {
  for _ in 0..100 {
    pick_from_close_up(tab)
    tab.press("0")
    wait(300ms)
    if tab.bounding_box(css(".player-card")).width < 695 { return }
  }

  panic("no card was short")
}

test "in a window 960 pixels wide, a click on a short card's × lets the player go" {
  set_time_limit(20m)
  tab = open_playground()
  tab.resize(960, 600)
  wait(100ms)
  tab.press("1")
  wait(12s)
  pick_short_card(tab)
  expect_clear_card_buttons_at_every_width(tab)

  tab.resize(960, 600)
  button = tab.bounding_box("Let them go")
  tab.point_at("Let them go", button.width / 2, button.height / 2)
  tab.pointer_down()
  tab.pointer_up()
  wait(400ms)
  expect not has_card(tab)
  expect tab.count(css("dialog")) == 0 and not is_pressed(tab, "Shout automatically")
}

// Each is inside the window, as wide as its words, and clear of every other button.
fn expect_clear_card_buttons(tab: BrowserTab) {
  (own, all) = (tab.bounding_boxes(css(".player-card button")), tab.bounding_boxes(css("button")))
  window = window_of(tab)
  expect own.size == 2 and not tab.overflows_horizontally(css(".player-card button"))
  for button in own {
    expect is_within(button, window)
    expect all.filter(other => other.overlaps(button)) == [button]
  }
}

fn expect_clear_card_buttons_at_every_width(tab: BrowserTab) {
  for width in [320, 390, 568, 844, 950, 960, 961, 1280] + List.filled_by(50, k => 331 + k * 17) {
    tab.resize(width, 320)
    expect_clear_card_buttons(tab)
  }
}

// Buttons are larger on a touch screen. The long card has a fourth piece of news, and then refusals
// pile up toward it.
test "the card's buttons are whole and clear of all others, at any width and whatever it says" {
  set_time_limit(20m)
  tab = open_playground(has_touch_screen: each(false, true))
  wait(100ms)
  pick_from_close_up(tab)
  tab.press("0")
  wait(300ms)
  expect_clear_card_buttons_at_every_width(tab)

  tab.resize(640, 400)
  tab.click("Line")
  drag_upright(tab, 130)
  tab.click("Pick")
  tap(tab, 70, 190)
  wait(1s)
  expect tab.texts(css(".ribbon-news")) == ["There's no ribbon on their side of the chalk."]
  expect_clear_card_buttons_at_every_width(tab)

  for _ in 0..3 { tab.press("l") }
  drag_upright(tab, 50)
  wait(500ms)
  expect tab.is_visible("That line would miss the playground.")
  for (width, height) in [(320, 480), (568, 320), (667, 375), (844, 390), (1280, 450)] {
    tab.resize(width, height)
    expect_clear_card_buttons(tab)
  }
}
