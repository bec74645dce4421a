// What a person does with a mouse, their fingers and the keys, in the page's tests.
import random
import test_tabs { BrowserTab, becomes_true, css, role, wait }
import ../roster
import ./tabs { has_card, player_on_card, shout_spot, start_of }

// ## The mouse

pub fn move_to(tab: BrowserTab, x: F64, y: F64) { tab.point_at(css("canvas"), x, y) }

// The button stays down.
pub fn press_at(tab: BrowserTab, x: F64, y: F64) {
  move_to(tab, x, y)
  tab.pointer_down()
}

pub fn tap(tab: BrowserTab, x: F64, y: F64) {
  press_at(tab, x, y)
  tab.pointer_up()
}

pub fn drag(tab: BrowserTab, x: F64, y: F64, to_x: F64, to_y: F64) {
  press_at(tab, x, y)
  move_to(tab, to_x, to_y)
  tab.pointer_up()
}

pub fn drag_upright(tab: BrowserTab, x: F64) { drag(tab, x, 100, x, 150) }

// ## Fingers

pub fn put_finger(tab: BrowserTab, x: F64, y: F64, finger: Int = 1) {
  tab.finger_down(css("canvas"), x, y, finger: finger)
}

pub fn slide_finger(tab: BrowserTab, x: F64, y: F64, finger: Int = 1) {
  tab.finger_move(css("canvas"), x, y, finger: finger)
}

// Two fingers come down side by side, the second after a pause. They slide across, and stay down.
pub fn spread_fingers(
  tab: BrowserTab,
  from: (F64, F64),
  to: (F64, F64),
  y: F64,
  pause: Duration? = none,
) {
  put_finger(tab, from.0, y, finger: 1)
  if pause is some(time) { wait(time) }
  put_finger(tab, from.1, y, finger: 2)
  slide_finger(tab, to.0, y, finger: 1)
  slide_finger(tab, to.1, y, finger: 2)
}

pub fn lift_both_fingers(tab: BrowserTab) {
  for finger in [1, 2] { tab.finger_up(finger: finger) }
}

// Two fingers come down. Then up to three slide, lift and come down again, never all off at once.
pub fn fumble_a_pinch(tab: BrowserTab, seed: u8) {
  var luck = random.new(seed), down = Set.of([1, 2])
  for finger in down { put_finger(tab, F64(finger * 100), 200, finger: finger) }

  for _ in 0..luck.below(9) {
    (finger, x, y) = (1 + luck.below(3), F64(50 + luck.below(250)), F64(100 + luck.below(200)))
    if down.add(finger) {
      put_finger(tab, x, y, finger: finger)
    } else if down.size > 1 and luck.below(2) == 0 {
      _ = down.swap_remove(finger)
      tab.finger_up(finger: finger)
    } else {
      slide_finger(tab, x, y, finger: finger)
    }
  }

  if luck.below(4) == 0 {
    tab.cancel_touch()
  } else {
    for finger in down { tab.finger_up(finger: finger) }
  }
}

// ## Keys

pub const tool_keys: List<(Text, Text)> = [
  ("1", "Hide"), ("2", "Midway"), ("3", "Triangle"), ("4", "Chase"), ("5", "Wander"), ("p", "Pick"),
  ("l", "Line"),
]

// The keys are parted by spaces, and no frame comes between them.
pub fn press_keys(tab: BrowserTab, keys: Str) {
  for key in keys.words() { tab.press(key) }
}

pub fn repeat_key(tab: BrowserTab, key: Str, times: Int) {
  for _ in 0..times {
    tab.key_repeat(key)
    wait(200ms)
  }
}

// ## Picking

pub fn pick_someone(tab: BrowserTab) {
  tab.press("p")
  expect becomes_true(1s, () => has_card(tab))
}

// From afar P picks one of the eldest, so this zooms right in, where it finds someone young. The
// view stays there, and the card comes a few frames later.
pub fn pick_from_close_up(tab: BrowserTab) { press_keys(tab, "+ + + + + p") }

// The player has to be the eldest within a fingertip of where they started, and still near there.
pub fn pick_at_start(tab: BrowserTab, player: roster.PlayerId) {
  tab.click("Pick")
  (x, y) = start_of(player)
  tap(tab, x, y)
  wait(300ms)
  expect player_on_card(tab) == player
}

// ## The view

// How close the view is, and which pixel of the whole playground is in the middle of the window.
pub data View { scale: Int, x: F64 = 320, y: F64 = 200 }

// This shouts in the middle of the window, zooms out step by step, and sees where the words have
// gone. It presses no keys, and leaves the whole playground showing.
pub fn measure_view(tab: BrowserTab) -> View {
  tab.click("Wander")
  tap(tab, 320, 200)
  wait(300ms)
  var scale = 1
  while tab.is_enabled("Zoom out") {
    tab.click("Zoom out")
    scale *= 2
  }

  wait(300ms)
  (x, y) = shout_spot(tab)
  View { scale, x, y }
}

pub fn zoom_to_empty_corner(tab: BrowserTab) {
  for _ in 0..2 { tab.press("+") }
  for _ in 0..15 {
    tab.press("left")
    tab.press("up")
  }

  for _ in 0..3 { tab.press("+") }
  expect tab.is_disabled("Zoom in")
}

pub fn resize_to(tab: BrowserTab, width: Int, height: Int) {
  tab.resize(width, height)
  wait(200ms)
}

// ## Buttons

pub type Touch = click | focus | hover

// This zooms in first, so that Zoom out and Show all can be clicked. It leaves the help closed.
pub fn touch_button(tab: BrowserTab, label: Str, touch: Touch) {
  if tab.is_disabled("Zoom out") { tab.click("Zoom in") }
  button = role(:button, label)
  match touch {
    :click => tab.click(button)
    :focus => tab.focus(button)
    :hover => tab.hover(button)
  }

  if tab.count(css("dialog")) == 1 { tab.click("Play") }
  wait(500ms)
}
