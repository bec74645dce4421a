// Shouting by a tap, and the automatic lessons.
import test_tabs { BrowserTab, TestColor, becomes_true, css, wait }
import ../roster
import ../words { name_of }
import ./controls { pick_from_close_up, press_keys, tap, zoom_to_empty_corner }
import ./pixels { colors_around, draw_frames, is_wanderer }
import ./tabs { followers, is_pressed, open_playground, player_on_card, shout_spot, words_shown }

with test_tabs

fn is_midway(color: TestColor) -> Bool { color.g > 70 and color.g > Int(color.r) + 20 }

test "a tap shouts the chosen rule, and those nearby change color" {
  set_time_limit(20m)
  tab = open_playground()
  wait(500ms)
  expect followers(tab) == [0, 0, 0, 0, 100_000]

  tab.click("Midway")
  expect tab.has_text(css(".hint"), "Choose a rule, and tap to shout it.")
  tap(tab, 220, 190)
  expect tab.is_visible("Tap the crowd to shout “Stand midway between your two!”")
  wait(1.3s)
  expect tab.texts(css(".bubble")) == ["Stand midway between your two!"]
  draw_frames(tab, 2)
  expect tab.color_at(css("canvas"), 220, 190).g > 250  // This is the teacher.
  expect colors_around(tab, 235, 200).count(is_midway) > 5
  expect colors_around(tab, 440, 190).count(is_wanderer) > 5

  counted = followers(tab)
  expect 5000 < counted[1] < 50_000 and counted[1] + counted[4] == 100_000
}

test "a right click shouts nothing, and the lessons go on" {
  set_time_limit(20m)
  tab = open_playground()
  wait(100ms)
  tab.click("Midway")
  tab.right_click(css("canvas"))
  wait(1s)
  expect words_shown(tab).is_empty() and followers(tab) == [0, 0, 0, 0, 100_000]
  expect is_pressed(tab, "Shout automatically")
}

// In streams a player hides from someone four rows ahead, and in ropes from someone two ahead.
fn hides_from_upstream(tab: BrowserTab) -> Bool {
  player = player_on_card(tab)
  row = (roster.seat_of(player) - 1) / 110 - 4
  List
    .filled_by(110, k => roster.player_in(roster.class_of(player), 1 + row * 110 + u32(k)))
    .any(other => tab.has_text(css(".secret"), "away from {name_of(other)}."))
}

// The other tests of forms run on the CPU.
test "on the GPU too, a Hide makes the other form after a tap that misses the crowd" {
  set_time_limit(20m)
  tab = open_playground()
  wait(100ms)
  pick_from_close_up(tab)
  press_keys(tab, "0 1")
  expect becomes_true(
    20s,
    () => followers(tab)[0] > 60_000 and tab.has_text(css(".secret"), "Hides"),
  )
  expect not hides_from_upstream(tab)

  tab.click("Hide")
  tap(tab, 5, 200)
  wait(300ms)
  tab.press("1")
  expect becomes_true(20s, () => hides_from_upstream(tab))
}

// ## The lessons

test "the page shouts by itself until the person does, and a key shouts too" {
  set_time_limit(20m)
  tab = open_playground()
  wait(4.5s)
  expect tab.count(css(".bubble")) == 0

  wait(1.5s)
  expect tab.texts(css(".bubble")) == ["Keep one between you and the other!"]
  expect followers(tab)[0] > 100
  expect tab.attribute("Shout automatically", "aria-pressed") == "true"

  tab.press("4")
  wait(1s)
  expect tab.texts(css(".bubble")) == ["Chase a ribbon!"]
  expect followers(tab)[3] > 100
  expect tab.has_text(css(".handovers"), "Six ribbons, snatched ")
  expect tab.attribute("Shout automatically", "aria-pressed") == "false"
}

// These are in the order of the buttons.
const cries: List<Text> = [
  "Keep one between you and the other!", "Stand midway between your two!",
  "Make a triangle with your two!", "Chase a ribbon!", "Wander about!",
]

// A frame is a tenth of a second of the game at most, so with one a second the crowd is slow. The
// teacher's voice has then gone under 4 meters by the first count.
test "the lessons take each rule in turn, each from a new place where a player stands" {
  set_time_limit(20m)
  tab = open_playground()
  tab.set_frame_rate(1)
  wait(4s)
  var spots = Set<(Int, Int)>()
  for button in [0, 2, 3, 1, 4] {
    expect words_shown(tab).is_empty()
    before = followers(tab)[button]
    expect becomes_true(3s, () => words_shown(tab) == [cries[button]])
    expect followers(tab)[button] > before
    (x, y) = shout_spot(tab)
    expect spots.add((x.to_int_clamped(0, 640), y.to_int_clamped(0, 400)))
    if spots.size < 5 { wait(22s) }
  }
}

test "a lesson is shouted in the crowd, though the window shows nobody" {
  set_time_limit(20m)
  tab = open_playground()
  zoom_to_empty_corner(tab)
  wait(4.5s)
  expect followers(tab)[0] == 0

  wait(2s)
  expect followers(tab)[0] > 0
}
