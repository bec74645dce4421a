// Snatching a ribbon, and giving one by the card's button or by R.
import test_tabs { BrowserTab, becomes_true, css, wait }
import ../lag { Lag }
import ../ribbons
import ../roster
import ./controls {
  View, drag_upright, measure_view, move_to, pick_at_start, pick_from_close_up, press_at,
  press_keys, repeat_key, tap,
}
import ./pixels { draw_frames }
import ./tabs {
  SlowGpu, followers, is_pressed, open_playground, open_with_chalk, player_on_card, says_has_ribbon,
  snatches_shown, start_of, state_of,
}

with test_tabs

// The other tests of snatching run on the CPU. Each holder hears in 0.7 to 2 seconds, and then has
// a head start of three.
test "ribbons are snatched on the GPU too, and the count goes on after another rule is shouted" {
  set_time_limit(20m)
  tab = open_playground()
  wait(100ms)
  tab.click("Chase")
  tap(tab, 320, 190)
  wait(3.5s)
  expect snatches_shown(tab) == 0

  wait(3.3s)
  snatches = snatches_shown(tab)
  expect 4 <= snatches <= 6

  tab.press("2")
  wait(400ms)
  expect followers(tab)[1] > 0 and snatches_shown(tab) >= snatches
}

// ## Gifts

// The player may have drifted a little from where they started, and a ribbon may trail any way.
fn shows_ribbon_at(tab: BrowserTab, player: roster.PlayerId) -> Bool {
  (x, y) = start_of(player)
  List.filled_by(21 * 21, k => (k % 21 * 2 - 20, k / 21 * 2 - 20)).any(((across, down)) => {
    color = tab.color_at(css("canvas"), x + F64(across), y + F64(down))
    color.r > 200 and color.g < 130
  })
}

// Player 10 starts with the ribbon that's nearest to 11.
test "the card's button gives the nearest ribbon, which is drawn in their hand, and then no other" {
  set_time_limit(20m)
  tab = open_playground()
  wait(100ms)
  pick_at_start(tab, 10)
  expect says_has_ribbon(tab)
  pick_at_start(tab, 11)
  draw_frames(tab, 1)
  expect not says_has_ribbon(tab) and not shows_ribbon_at(tab, 11) and shows_ribbon_at(tab, 10)

  for _ in 0..2 {
    tab.click("Give them a ribbon")
    wait(300ms)
    expect says_has_ribbon(tab) and player_on_card(tab) == 11
  }

  draw_frames(tab, 1)
  expect [u32(7), 2, 11, 13, 21, 16].all(holder => shows_ribbon_at(tab, holder))
  expect not shows_ribbon_at(tab, 10)
}

// No ribbon can be snatched in a Chase's first three seconds, so the count is 0 unless a gift is in
// it. The card hides the count.
test "on the GPU too, a gift isn't counted, and the card stops telling of it once it's snatched" {
  set_time_limit(20m)
  tab = open_playground()
  wait(100ms)
  tab.click("Chase")
  tap(tab, 320, 190)
  wait(1s)
  tab.click("Pick")
  tap(tab, 320, 190)
  wait(300ms)
  expect tab.has_text(css(".secret"), "Chases") and not says_has_ribbon(tab)
  tab.click("Give them a ribbon")
  wait(300ms)
  expect says_has_ribbon(tab)
  tab.click("Let them go")
  wait(300ms)
  expect snatches_shown(tab) == 0

  press_at(tab, 320, 190)
  move_to(tab, 60, 350)
  wait(300ms)
  expect tab.has_text(css(".secret"), "Chases") and not says_has_ribbon(tab)
  tab.press_in("Give them a ribbon", "enter")
  wait(3s)
  expect says_has_ribbon(tab)
  expect becomes_true(17s, () => not says_has_ribbon(tab))

  tab.press("escape")
  wait(300ms)
  expect snatches_shown(tab) > 0
}

// All six holders are to the right of the line.
test "the card says why a player whose court has no ribbon gets none, until the line is rubbed out" {
  set_time_limit(20m)
  tab = open_with_chalk()
  drag_upright(tab, 130)
  tab.click("Pick")
  tap(tab, 70, 190)
  wait(300ms)
  tab.click("Give them a ribbon")
  wait(300ms)
  expect tab.texts(css(".ribbon-news")) == ["There's no ribbon on their side of the chalk."]

  tab.press("backspace")
  wait(300ms)
  expect not tab.has_text(css(".player-card"), "no ribbon") and not says_has_ribbon(tab)
  tab.click("Give them a ribbon")
  expect becomes_true(1s, () => says_has_ribbon(tab))
}

// ## R

// The second R is pressed with the lessons on, and the first with them off.
test "R gives a ribbon for good, and leaves the player, the view, the tool and the lessons alone" {
  set_time_limit(20m)
  tab = open_playground()
  wait(100ms)
  pick_at_start(tab, 146)
  wait(1s)
  press_keys(tab, "+ left")
  tab.click("Midway")
  for _ in 0..2 {
    (before, dependents) = (state_of(tab), tab.texts(css(".dependents")))
    tab.press("r")
    wait(300ms)
    expect says_has_ribbon(tab)
    expect state_of(tab) == before and tab.texts(css(".dependents")) == dependents
    tab.press("a")
  }

  wait(10s)
  expect says_has_ribbon(tab) and player_on_card(tab) == 146
  expect measure_view(tab) == View { scale: 2, x: 320 - 64 / 2 }
}

test "a held R gives one ribbon, and no other once that's snatched, until it's pressed again" {
  set_time_limit(20m)
  tab = open_playground()
  wait(100ms)
  tab.click("Chase")
  tap(tab, 320, 190)
  wait(1s)
  tab.click("Pick")
  tap(tab, 320, 190)
  tab.key_down("r")
  wait(300ms)
  expect says_has_ribbon(tab) and tab.has_text(css(".secret"), "Chases")
  for _ in 0..100 {
    if says_has_ribbon(tab) { repeat_key(tab, "r", 1) }
  }

  for _ in 0..5 {
    repeat_key(tab, "r", 1)
    expect not says_has_ribbon(tab)
  }

  tab.key_up("r")
  tab.press("r")
  wait(300ms)
  expect says_has_ribbon(tab)
}

test "with nobody picked, R moves no ribbon, and the lessons go on" {
  set_time_limit(20m)
  tab = open_playground()
  wait(100ms)
  tab.press("r")
  wait(300ms)
  draw_frames(tab, 1)
  expect ribbons.Ribbons().holders.all(holder => shows_ribbon_at(tab, holder))

  expect becomes_true(6s, () => followers(tab)[0] > 0)
  expect is_pressed(tab, "Shout automatically")
}

test "R gives nothing with Ctrl or Cmd, or while the help is open" {
  set_time_limit(20m)
  tab = open_playground()
  wait(100ms)
  pick_at_start(tab, 146)
  press_keys(tab, "ctrl+r meta+r ? r escape")
  wait(500ms)
  expect player_on_card(tab) == 146 and not says_has_ribbon(tab)

  tab.press("r")
  expect becomes_true(1s, () => says_has_ribbon(tab))
}

// The last R comes before its P, so it finds a player who has a ribbon already.
test "R takes its turn after a P that waits for the GPU, whether or not someone was picked"
    with Lag = SlowGpu {} {
  set_time_limit(20m)
  tab = open_playground()
  wait(100ms)
  if each(true, false) { pick_at_start(tab, 146) }
  pick_from_close_up(tab)
  tab.press("r")
  wait(1.5s)
  picked = player_on_card(tab)
  expect picked != 146 and not ribbons.Ribbons().holders.has(picked) and says_has_ribbon(tab)

  press_keys(tab, "left left left left r p")
  wait(1.5s)
  expect player_on_card(tab) != picked and not says_has_ribbon(tab)
}
