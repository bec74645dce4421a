// What the page does when the GPU is slow to answer, is lost or is missing.
import test_tabs { BrowserTab, becomes_true, css, open_tab, wait }
import ../lag { Lag }
import ./controls { drag, press_keys, resize_to, tap }
import ./pixels { draw_frames, shows_line_at }
import ./tabs {
  SlowGpu, followers, has_card, notices, open_playground, player_on_card, shout_spot, start_of,
  words_shown,
}

with test_tabs

// ## Taking turns behind a key that waits

test "keys that are pressed while one waits for the GPU act once each, in order"
    with Lag = SlowGpu {} {
  set_time_limit(20m)
  tab = open_playground()
  wait(300ms)
  tab.press("2")
  wait(500ms)
  expect words_shown(tab).is_empty()

  press_keys(tab, "4 3")
  wait(1s)
  expect words_shown(tab) == ["Stand midway between your two!"]
  wait(1s)
  expect words_shown(tab) == ["Chase a ribbon!"]
  wait(1s)
  expect words_shown(tab) == ["Make a triangle with your two!"]

  wait(3s)
  expect words_shown(tab).is_empty()
  expect becomes_true(20s, () => followers(tab) == [0, 0, 100_000, 0, 0])
}

// The tap and Esc need no answer from the GPU, so they could overtake the key.
test "a tap or Esc that follows a key which waits for the GPU has the last word"
    with Lag = SlowGpu {} {
  set_time_limit(20m)
  tab = open_playground()
  wait(300ms)
  tab.press("p")
  wait(500ms)
  tab.press("escape")
  wait(1.5s)
  expect not has_card(tab)

  tab.press("2")
  wait(500ms)
  tab.click("Hide")
  tap(tab, 320, 190)
  wait(1.5s)
  expect words_shown(tab) == ["Keep one between you and the other!"]
  expect followers(tab)[0] > 1000

  tab.press("p")
  expect becomes_true(2s, () => has_card(tab))
}

test "a tap that waits behind a key shouts where it was made, though + comes next"
    with Lag = SlowGpu {} {
  set_time_limit(20m)
  tab = open_playground()
  wait(300ms)
  tab.press("2")
  wait(300ms)
  tap(tab, 400, 240)
  tab.press("+")
  wait(1.2s)
  expect shout_spot(tab) == (320 + 80 * 2, 200 + 40 * 2)
}

type ViewMove = key(Text) | button(Text) | wheel | drag

fn make_move(tab: BrowserTab, view_move: ViewMove) {
  match view_move {
    :key(name) => tab.press(name)
    :button(label) => tab.click(label)
    :wheel => tab.scroll_by(css("canvas"), 0, -100)
    :drag => drag(tab, 400, 240, 300, 150)
  }
}

test "a tap that waits behind a key shouts on the same ground, however the view moves meanwhile"
    with Lag = SlowGpu {} {
  set_time_limit(20m)
  tab = open_playground()
  wait(300ms)
  keys = ["-", "0", "left", "down"].map(name => ViewMove.key(name))
  for view_move in keys + [:button("Zoom in"), :wheel, :drag] {
    press_keys(tab, "+ 5")
    wait(300ms)
    tap(tab, 400, 240)
    make_move(tab, view_move)
    wait(1.2s)
    tab.press("0")
    wait(200ms)
    expect shout_spot(tab) == (360, 220)
  }
}

test "a tap that waits behind a key shouts on the same ground, though the phone is turned meanwhile"
    with Lag = SlowGpu {} {
  set_time_limit(20m)
  tab = open_playground()
  wait(300ms)
  press_keys(tab, "+ 5")
  wait(300ms)
  tap(tab, 400, 240)
  resize_to(tab, 390, 760)
  wait(1s)
  resize_to(tab, 640, 400)
  expect shout_spot(tab) == (400, 240)
}

test "a tap or a drag that waits behind a key picks who was under it, though the view moves"
    with Lag = SlowGpu {} {
  set_time_limit(20m)
  tab = open_playground()
  wait(100ms)
  tab.press("p")
  wait(300ms)
  (x, y) = start_of(146)
  if each(false, true) { drag(tab, x, y, 300, 150) } else { tap(tab, x, y) }
  tab.press("+")
  wait(1.5s)
  expect player_on_card(tab) == 146
}

// ## No GPU

test "the game starts again after the GPU is lost" {
  set_time_limit(20m)
  tab = open_playground()
  wait(300ms)
  tab.press("3")
  wait(700ms)
  expect followers(tab)[2] > 100

  tab.lose_gpu(missing_for: 1s)
  wait(3s)
  expect followers(tab) == [0, 0, 0, 0, 100_000]
}

test "the game starts again after the GPU is lost while a key waits for it" with Lag = SlowGpu {} {
  set_time_limit(20m)
  tab = open_playground()
  wait(300ms)
  tab.press("3")
  wait(500ms)
  tab.lose_gpu(missing_for: 1s)
  wait(3s)
  expect followers(tab) == [0, 0, 0, 0, 100_000] and words_shown(tab).is_empty()

  tab.press("2")
  expect becomes_true(2s, () => followers(tab)[1] > 100)
}

test "the game starts again with no lines after the GPU is lost, though one was waiting to be drawn"
    with Lag = SlowGpu {} {
  set_time_limit(20m)
  tab = open_playground()
  wait(300ms)
  tab.press("3")
  wait(500ms)
  tab.press("l")
  tab.lose_gpu(missing_for: 1s)
  wait(3s)
  draw_frames(tab, 1)
  expect not shows_line_at(tab, 320, 190)

  tab.press("l")
  draw_frames(tab, 1)
  expect shows_line_at(tab, 320, 190) and notices(tab).is_empty()
}

test "a browser with no GPU is told so" {
  tab = open_tab("/")
  expect tab.is_visible("This page needs a browser with WebGPU.")
}
