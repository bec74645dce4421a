// Drawing and rubbing out chalk lines, and what they stop.
import test_tabs { BrowserTab, becomes_true, css, open_tab, wait }
import ../ribbons
import ./controls {
  drag_upright, fumble_a_pinch, move_to, press_at, press_keys, put_finger, repeat_key, slide_finger,
  tap,
}
import ./pixels { draw_frames, is_hider, is_ribbon, shows_line_at }
import ./tabs {
  followers, is_pressed, notices, open_playground, open_with_chalk, start_of, words_shown,
}

with test_tabs

// ## Drawing and rubbing out

test "L draws one line from fence to fence, says why it won't draw another, and Backspace rubs it out" {
  set_time_limit(20m)
  tab = open_playground()
  wait(100ms)
  tab.press("backspace")
  expect is_pressed(tab, "Shout automatically")

  tab.key_down("l")
  repeat_key(tab, "l", 2)
  tab.key_up("l")
  expect is_pressed(tab, "Line") and not is_pressed(tab, "Shout automatically")
  expect notices(tab).is_empty() and words_shown(tab).is_empty()
  draw_frames(tab, 1)
  expect [24.0, 190.0, 320.0].all(y => shows_line_at(tab, 320, y))
  expect not shows_line_at(tab, 320, 15) and not shows_line_at(tab, 330, 190)

  tab.press("l")
  expect tab.is_visible("That's too close to a line that's already there.")

  press_keys(tab, "a backspace")
  expect not is_pressed(tab, "Shout automatically")
  draw_frames(tab, 1)
  expect not shows_line_at(tab, 320, 190)
}

// Draws a frame, and says which of these columns of pixels have a line, or the dashes of one.
fn draw_and_find_lines(tab: BrowserTab, columns: [Int]) -> List<Int> {
  draw_frames(tab, 1)
  columns.filter(x => [180.0, 190.0].any(y => shows_line_at(tab, F64(x), y)))
}

test "a fourth line is refused, a tap rubs out one alone, and so does a held Backspace" {
  set_time_limit(20m)
  tab = open_playground()
  wait(100ms)
  for _ in 0..2 { tab.press("l") }
  expect notices(tab).size == 1
  for x in [200.0, 250.0, 150.0] { drag_upright(tab, x) }
  expect tab.is_visible("There are three lines already. Rub one out first.")
  columns = [150, 200, 250, 320]
  expect draw_and_find_lines(tab, columns) == [200, 250, 320]

  // A fingertip reaches 12.6 pixels.
  tab.press("a")
  tap(tab, 334, 100)
  expect draw_and_find_lines(tab, columns) == [200, 250, 320]
    and is_pressed(tab, "Shout automatically")
  tap(tab, 331, 100)
  expect draw_and_find_lines(tab, columns) == [200, 250]
    and not is_pressed(tab, "Shout automatically")

  tab.key_down("backspace")
  repeat_key(tab, "backspace", 5)
  tab.key_up("backspace")
  expect draw_and_find_lines(tab, columns) == [200]
  expect followers(tab)[4] == 100_000 and words_shown(tab).is_empty()
}

test "a drag shows a dashed line through the ground where it began, and lifting draws it" {
  set_time_limit(20m)
  tab = open_with_chalk()
  press_at(tab, 300, 100)
  move_to(tab, 300, 150)
  draw_frames(tab, 1)
  dashes = List.filled_by(20, k => F64(300 + k)).count(y => shows_line_at(tab, 300, y))
  expect 8 < dashes < 16 and is_pressed(tab, "Shout automatically")

  // That ground is now at (280, 0). The drag ends over a button.
  tab.press("+")
  move_to(tab, 280, 360)
  expect draw_and_find_lines(tab, [280, 300]) == [280]
  tab.pointer_up()
  tab.press("0")
  draw_frames(tab, 1)
  expect List.filled_by(20, k => F64(300 + k)).all(y => shows_line_at(tab, 300, y))
  expect is_pressed(tab, "Line") and not is_pressed(tab, "Shout automatically")
}

test "a drag that misses the playground is refused, and one that ends where it began draws nothing" {
  tab = open_tab("/")
  tab.resize(640, 400)
  tab.click("Line")
  press_at(tab, 300, 100)
  move_to(tab, 300, 150)
  move_to(tab, 300, 100)
  tab.pointer_up()
  expect notices(tab).is_empty()

  drag_upright(tab, 50)
  expect tab.is_visible("That line would miss the playground.")
  expect is_pressed(tab, "Shout automatically")
}

test "a drag draws nothing if it's cancelled, becomes a pinch, or another tool is chosen" {
  set_time_limit(20m)
  tab = open_with_chalk()
  for ending in ["cancel", "pinch", "tool"] {
    put_finger(tab, 200, 100, finger: 1)
    slide_finger(tab, 200, 150, finger: 1)
    expect draw_and_find_lines(tab, [200]) == [200]
    match ending {
      "cancel" => tab.cancel_touch()
      "pinch" => put_finger(tab, 300, 150, finger: 2)
      else => tab.press("p")
    }

    expect draw_and_find_lines(tab, [200]).is_empty()
    if ending == "pinch" { tab.finger_up(finger: 2) }
    if ending != "cancel" { tab.finger_up(finger: 1) }
    expect draw_and_find_lines(tab, [200]).is_empty()
    expect ending == "tool" or is_pressed(tab, "Shout automatically")
  }
}

test "L in the middle of a drag draws its own line, and lifting still draws the drag's" {
  set_time_limit(20m)
  tab = open_with_chalk()
  press_at(tab, 200, 100)
  move_to(tab, 200, 150)
  wait(200ms)
  tab.press("l")
  wait(200ms)
  tab.pointer_up()
  draw_frames(tab, 1)
  for x in [200.0, 320.0] {
    expect [24.0, 190.0, 300.0].all(y => shows_line_at(tab, x, y))
  }

  expect notices(tab).is_empty()
}

test "with the Line tool, no pinch draws a line or shouts, however it's fumbled" {
  set_time_limit(10m)
  tab = open_tab("/")
  tab.click("Line")
  for seed in 0..16 { fumble_a_pinch(tab, u8(seed)) }
  expect is_pressed(tab, "Shout automatically") and notices(tab).is_empty()

  tab.press("0")
  put_finger(tab, 200, 200)
  slide_finger(tab, 250, 200)
  tab.finger_up()
  expect not is_pressed(tab, "Shout automatically")
}

// The first lesson comes five seconds after they're switched on, and the third after 53.
test "a line stays on its ground as the view moves, and is as plain after a minute of lessons" {
  set_time_limit(20m)
  tab = open_playground()
  tab.set_frame_rate(2)
  wait(500ms)
  press_keys(tab, "l + + left up a")
  draw_frames(tab, 5)
  expect [20.0, 200.0, 300.0].all(y => shows_line_at(tab, 384, y))
  expect not shows_line_at(tab, 320, 200)
  at_first = tab.color_at(css("canvas"), 384, 200)

  wait(1m)
  draw_frames(tab, 5)
  expect is_pressed(tab, "Shout automatically") and followers(tab)[4] < 100_000
  expect shows_line_at(tab, 384, 200) and tab.color_at(css("canvas"), 384, 200) == at_first
}

// ## What a line stops

// The other tests of courts run on the CPU.
test "on the GPU too, each half keeps its own rule and players, until the line is rubbed out" {
  set_time_limit(20m)
  tab = open_playground()
  wait(100ms)
  tab.press("l")
  tab.click("Triangle")
  tap(tab, 317, 190)
  tab.click("Hide")
  tap(tab, 323, 190)
  on_left = List.filled_by(100_000, k => start_of(u32(k)).0).count(x => x < 320)
  expect becomes_true(20s, () => followers(tab)[4] == 0)
  counted = followers(tab)
  expect (counted[2] - on_left).abs() < 50 and counted[0] + counted[2] == 100_000

  wait(2s)
  expect followers(tab) == counted

  tab.press("backspace")
  expect becomes_true(20s, () => followers(tab)[0] == 100_000)
}

// The shout is above the cloud, where the ground is bare.
test "the teacher's rings stop at a line" {
  set_time_limit(20m)
  tab = open_playground()
  wait(100ms)
  tab.press("l")
  tab.click("Hide")
  tap(tab, 314, 16)
  wait(300ms)
  draw_frames(tab, 1)
  along = List.filled_by(30, k => F64(k + 12))
  expect along.any(out => is_hider(tab.color_at(css("canvas"), 314 - out, 16)))
  expect along.all(out => tab.color_at(css("canvas"), 314 + out, 16).r < 60)
}

// The first ribbon begins by trailing to the right of its holder.
test "a ribbon doesn't trail over a line" {
  set_time_limit(20m)
  tab = open_with_chalk()
  (x, y) = start_of(ribbons.Ribbons().holders[0])
  draw_frames(tab, 1)
  beyond = List.filled_by(21, k => y + F64(k - 10))
  expect beyond.any(down => is_ribbon(tab.color_at(css("canvas"), x + 10, down)))

  drag_upright(tab, x + 4)
  draw_frames(tab, 1)
  expect not beyond.any(down => is_ribbon(tab.color_at(css("canvas"), x + 10, down)))
}
