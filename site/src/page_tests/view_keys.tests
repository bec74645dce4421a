// The keys that move the view: +, −, 0 and the arrows.
import test_tabs { becomes_true, css, open_tab, wait }
import ./controls { Touch, View, measure_view, pick_someone, press_keys, repeat_key, touch_button }
import ./tabs {
  button_labels, card_labels, followers, is_pressed, open_playground, shows_top_of_help, state_of,
}

with test_tabs

test "the view's keys work after the help has been opened by its button" {
  set_time_limit(20m)
  tab = open_playground()
  tab.click("How to play")
  tab.click("Play")
  tab.press("+")
  expect tab.is_enabled("Zoom out")

  tab.press("-")
  expect tab.is_disabled("Zoom out")

  tab.press("+")
  expect measure_view(tab) == View { scale: 2 }
}

test "the view's keys work after a click on a rule, which stays chosen and keeps the focus" {
  set_time_limit(20m)
  tab = open_playground()
  tab.click("Midway")
  press_keys(tab, "+ + left")
  expect is_pressed(tab, "Midway") and tab.is_focused("Midway")
  expect measure_view(tab) == View { scale: 4, x: 320 - 64 / 4 }
}

test "the view's keys work after a click on Zoom in" {
  set_time_limit(20m)
  tab = open_playground()
  for _ in 0..2 { tab.click("Zoom in") }
  tab.press("left")
  if each(false, true) {
    tab.press("0")
    expect measure_view(tab) == View { scale: 1 }
  } else {
    expect measure_view(tab) == View { scale: 4, x: 320 - 64 / 4 }
  }
}

test "the view's keys work after a click on a button that's now disabled" {
  set_time_limit(20m)
  tab = open_playground()
  tab.click("Zoom in")
  tab.click("Zoom out")
  expect tab.is_disabled("Zoom out")

  tab.press("+")
  expect measure_view(tab) == View { scale: 2 }
}

test "the view's keys work after Tab, and Space still presses the button" {
  set_time_limit(20m)
  tab = open_playground()
  for _ in 0..tab.count(css("button")) {
    if not tab.is_focused("Triangle") { tab.press("tab") }
  }

  press_keys(tab, "+ right space")
  expect is_pressed(tab, "Triangle") and is_pressed(tab, "Shout automatically")
  expect measure_view(tab) == View { scale: 2, x: 320 + 64 / 2 }
}

test "while the help is open, the view's keys only scroll it, and a number doesn't shout" {
  set_time_limit(20m)
  tab = open_playground()
  tab.press("?")
  expect shows_top_of_help(tab)

  top = tab.bounding_box(css("dialog h2")).y
  press_keys(tab, "+ 2 down")
  expect becomes_true(2s, () => tab.bounding_box(css("dialog h2")).y < top - 10)

  tab.press("up")
  expect becomes_true(2s, () => tab.bounding_box(css("dialog h2")).y == top)

  tab.press("escape")
  wait(500ms)
  expect followers(tab) == [0, 0, 0, 0, 100_000]
  expect measure_view(tab) == View { scale: 1 }
}

test "with Ctrl or Cmd, the view's keys are left to the browser" {
  tab = open_tab("/")
  held = each("ctrl", "meta")
  tab.click("Midway")
  tab.press("{held}++")
  expect tab.is_disabled("Zoom out")

  tab.click("Zoom in")
  for key in ["-", "0"] { tab.press("{held}+{key}") }
  expect tab.is_enabled("Zoom out")
}

test "after any button, each of the view's keys makes one step and does nothing else" {
  set_time_limit(20m)
  tab = open_playground()
  tab.set_frame_rate(4)
  touch = each(Touch.click, Touch.focus)
  for label in button_labels {
    if card_labels.has(label) {
      pick_someone(tab)
      expect tab.count(css("button")) == button_labels.size
    }

    tab.click("Hide")
    if not is_pressed(tab, "Shout automatically") { tab.click("Shout automatically") }
    touch_button(tab, label, touch)
    before = state_of(tab)

    // The view would end elsewhere if any of these keys made no step, or two.
    press_keys(tab, "+ 0 + + + - left left right up down down")
    wait(500ms)
    expect state_of(tab) == before
    expect measure_view(tab) == View { scale: 4, x: 320 - 64 / 4, y: 200 + 40 / 4 }
  }
}

test "a held arrow moves the view by a step at each repeat" {
  set_time_limit(20m)
  tab = open_playground()
  for _ in 0..2 { tab.press("+") }
  tab.key_down("left")
  repeat_key(tab, "left", 2)
  tab.key_up("left")
  expect measure_view(tab) == View { scale: 4, x: 320 - 3 * 64 / 4 }
}
