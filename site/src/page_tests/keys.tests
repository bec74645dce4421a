// The keys that act on the game. R's tests are in ribbons.tests, and L's in lines.tests.
import test_tabs { BrowserTab, TestColor, becomes_true, css, open_tab, role, wait }
import ./controls { Touch, pick_someone, repeat_key, tool_keys, touch_button, zoom_to_empty_corner }
import ./pixels {
  colors_around, draw_frames, is_asphalt, is_hider, scattered_colors, shows_ring_at,
}
import ./tabs {
  button_labels, card_labels, followers, has_card, is_pressed, open_playground, player_on_card,
  shout_spot, start_of,
}

with test_tabs

// ## Where a key acts

fn is_glaring(color: TestColor) -> Bool { color.r > 250 and color.g > 200 }

// The teacher is a spot about 12 pixels across. Reading pixels is slow, so this starts in the
// middle.
fn shows_teacher(tab: BrowserTab) -> Bool {
  spots = List.filled_by(105 * 65, k => (6 + k % 105 * 6, 6 + k / 105 * 6))
  for (x, y) in spots.sorted_by(((x, y)) => (x - 320).abs() + (y - 200).abs()) {
    if not is_glaring(tab.color_at(css("canvas"), F64(x), F64(y))) { continue }
    if colors_around(tab, F64(x), F64(y)).count(is_glaring) > 15 { return true }
  }

  false
}

// The key comes straight after the zoom, with no frame in between.
test "zoomed in, a number key shouts from inside the window" {
  set_time_limit(20m)
  tab = open_playground()
  wait(300ms)
  for _ in 0..3 { tab.click("Zoom in") }
  tab.press("1")
  wait(3.8s)  // Time runs at a quarter of its speed.
  draw_frames(tab, 2)
  expect shows_teacher(tab)
  expect scattered_colors(tab).count(is_hider) > 5  // Most of these fall between the players.
}

test "zoomed in, P picks a player in the window" {
  set_time_limit(20m)
  tab = open_playground()
  wait(100ms)
  for _ in 0..3 { tab.click("Zoom in") }
  tab.press("p")
  wait(300ms)
  draw_frames(tab, 1)

  // They've hardly moved from where they started.
  (start_x, start_y) = start_of(player_on_card(tab))
  (x, y) = (320 + (start_x - 320) * 8, 200 + (start_y - 200) * 8)
  expect 0 < x < 640 and 0 < y < 400
  expect shows_ring_at(tab, x, y, within: 15)
}

// The asphalt's grain is fixed to the ground, so it shows any move of the view.
test "with nobody in the window, the keys act elsewhere in the crowd, and the view stays put" {
  set_time_limit(20m)
  tab = open_playground()
  wait(300ms)
  zoom_to_empty_corner(tab)
  draw_frames(tab, 2)
  before = scattered_colors(tab)
  expect before.all(is_asphalt) and Set.of(before).size > 5

  tab.press("2")
  tab.press("p")
  wait(2s)
  draw_frames(tab, 1)
  expect followers(tab)[1] > 0
  expect tab.count(css(".player-card")) == 1
  expect scattered_colors(tab) == before
}

// ## Held keys

test "a held P picks one player, and the next press picks another" {
  set_time_limit(20m)
  tab = open_playground()
  wait(100ms)
  tab.key_down("p")
  wait(400ms)
  picked = player_on_card(tab)
  for _ in 0..5 {
    repeat_key(tab, "p", 1)
    expect player_on_card(tab) == picked
  }

  tab.key_up("p")
  tab.press("p")
  expect becomes_true(1s, () => player_on_card(tab) != picked)
}

test "a held 1 shouts from one place, and the next press shouts from another" {
  set_time_limit(20m)
  tab = open_playground()
  wait(100ms)
  tab.key_down("1")
  wait(200ms)
  spot = shout_spot(tab)
  for _ in 0..5 {
    repeat_key(tab, "1", 1)
    expect shout_spot(tab) == spot
  }

  tab.key_up("1")
  tab.press("1")
  wait(200ms)
  expect shout_spot(tab) != spot
}

test "a held A switches the lessons once, and the next press switches them back" {
  tab = open_tab("/")
  tab.key_down("a")
  repeat_key(tab, "a", each(1, 5))
  expect not is_pressed(tab, "Shout automatically")

  tab.key_up("a")
  tab.press("a")
  expect is_pressed(tab, "Shout automatically")
}

// The clicks undo what the press did, so any repeat that acted would show.
test "each key for a tool acts when it goes down, and not again until it's pressed again" {
  tab = open_tab("/")
  (key, tool) = each(tool_keys)
  other_tool = if tool == "Hide" { "Midway" } else { "Hide" }
  for _ in 0..2 {
    tab.key_down(key)
    expect is_pressed(tab, tool) and not is_pressed(tab, "Shout automatically")

    for label in [other_tool, "Shout automatically"] { tab.click(role(:button, label)) }
    repeat_key(tab, key, 5)
    expect is_pressed(tab, other_tool) and is_pressed(tab, "Shout automatically")
    tab.key_up(key)
  }
}

// ## Esc, and keys that follow a button

test "Esc lets a player go at once, though a tooltip is showing" {
  set_time_limit(20m)
  tab = open_playground()
  tab.click("Midway")
  pick_someone(tab)
  expect becomes_true(1s, () => tab.count(role(:tooltip)) == 1)

  tab.press("escape")
  expect becomes_true(1s, () => not has_card(tab))
  expect tab.count(role(:tooltip)) == 0
}

test "the Esc that closes the help keeps the player, and the next lets them go" {
  set_time_limit(20m)
  tab = open_playground()
  pick_someone(tab)
  tab.click("How to play")
  tab.press("escape")
  wait(600ms)
  expect tab.count(css("dialog")) == 0 and has_card(tab)

  tab.press("escape")
  expect becomes_true(1s, () => not has_card(tab))
}

test "a held Esc closes the help, and lets the player go at its first repeat" {
  set_time_limit(20m)
  tab = open_playground()
  wait(100ms)
  tab.press("p")
  wait(400ms)
  tab.press("?")
  wait(300ms)
  tab.key_down("escape")
  wait(400ms)
  expect tab.count(css("dialog")) == 0 and tab.texts(css(".player-card h2")) == ["Gus A no. 7"]

  tab.key_repeat("escape")
  expect becomes_true(1s, () => not has_card(tab))
}

test "after any button, Esc lets the player go" {
  set_time_limit(20m)
  tab = open_playground()
  tab.set_frame_rate(4)
  touch = each(Touch.click, Touch.focus, Touch.hover)
  for label in button_labels {
    pick_someone(tab)
    touch_button(tab, label, touch)

    // A button that was clicked shows its tooltip at the next key.
    if touch == :click { pick_someone(tab) }
    tab.press("escape")
    expect becomes_true(1s, () => not has_card(tab))
  }
}

// There's no GPU here, and so no card. Esc and R need one, and have tests of their own.
test "after any button, the other keys in the help's list work" {
  set_time_limit(5m)
  tab = open_tab("/")
  tab.press("?")
  expect tab.texts(css("dialog kbd kbd"))
    == ["1", "2", "3", "4", "5", "P", "R", "Esc", "L", "Backspace", "A", "?"]

  tab.click("Play")
  touch = each(Touch.click, Touch.focus, Touch.hover)
  for label in button_labels.filter(label => not card_labels.has(label)) {
    for (key, tool) in tool_keys {
      touch_button(tab, label, touch)
      tab.press(key)
      expect is_pressed(tab, tool) and not is_pressed(tab, "Shout automatically")
    }

    touch_button(tab, label, touch)
    was_automatic = is_pressed(tab, "Shout automatically")
    tab.press("a")
    expect is_pressed(tab, "Shout automatically") != was_automatic

    touch_button(tab, label, touch)
    tab.press("?")
    tab.click("Play")
  }
}
