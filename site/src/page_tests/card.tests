// The picked player's card: what it says, and that it's whole and clear of other buttons.
import test_tabs { BrowserTab, TestColor, css, wait }
import ../pairing
import ../roster
import ../shouts
import ./controls { drag_upright, pick_from_close_up, press_keys, tap }
import ./pixels { colors_around, draw_frames, is_wanderer, is_white }
import ./tabs {
  has_card, is_pressed, is_within, open_playground, player_on_card, says_has_ribbon, start_of,
  window_of,
}

with test_tabs

fn is_lit(color: TestColor) -> Bool { color.r > 90 and color.r > Int(color.b) + 25 }

// Before any shout, a player who isn't a captain is only the partner of those who are younger.
fn count_dependents(picked: roster.PlayerId) -> Int {
  var lit = Set.of([picked])
  for player in Int(picked) + 1..roster.player_count {
    pair = pairing.partners_of(u32(player), shouts.silence)
    if lit.has(pair.first) or lit.has(pair.second) { _ = lit.add(u32(player)) }
  }

  lit.size - 1
}

test "picking a player rings them, tells their secret, and lights up those who depend on them" {
  set_time_limit(20m)
  tab = open_playground()
  wait(100ms)
  tab.click("Pick")
  (x, y) = start_of(146)
  tap(tab, x, y)
  draw_frames(tab, 1)
  expect [-9.0, -4.0, 4.0, 9.0].any(across => colors_around(tab, x + across, y).any(is_white))

  draw_frames(tab, 7)
  expect tab.texts(css(".player-card h2")) == ["Farah D no. 147"]
  expect tab.texts(css(".secret")) == ["Wanders, with an eye on Bea B and Dev B."]
  dependents = count_dependents(146).with_commas()
  expect tab.texts(css(".dependents")) == ["{dependents} players depend on them, 6 directly."]

  expect colors_around(tab, 230, 100).count(is_lit) > 12
  expect colors_around(tab, 290, 280).count(color => is_lit(color) or is_wanderer(color)) < 5

  tab.click("Let them go")
  draw_frames(tab, 6)
  expect tab.count(css(".player-card")) == 0
  expect colors_around(tab, 290, 280).count(is_wanderer) > 5
}

// ## Layout

fn expect_whole_card(tab: BrowserTab) {
  card = tab.bounding_box(css(".player-card"))
  expect is_within(card, window_of(tab))
  expect not tab.overflows_horizontally(css(".give"))

  parts = tab.bounding_boxes(css(".player-card > :not(.let-go)"))
  others = tab.bounding_boxes(css(".let-go, h1, .corner button"))
  for k, part in parts {
    expect is_within(part, card)
    expect not parts[..k].any(other => part.overlaps(other))
    expect not others.any(other => part.overlaps(other))
  }
}

// A young player has a long number.
test "on a phone the card is whole, with a ribbon and without, and its button keeps the focus" {
  set_time_limit(20m)
  tab = open_playground()
  tab.resize(390, 760)
  wait(100ms)
  pick_from_close_up(tab)
  tab.press("0")
  wait(400ms)
  expect player_on_card(tab) > 10_000 and not says_has_ribbon(tab)
  expect_whole_card(tab)

  for _ in 0..tab.count(css("button")) {
    if not tab.is_focused("Give them a ribbon") { tab.press("tab") }
  }

  button = tab.bounding_box("Give them a ribbon")
  tab.press("enter")
  wait(400ms)
  expect says_has_ribbon(tab) and tab.is_focused("Give them a ribbon")
  expect tab.bounding_box("Give them a ribbon") == button
  expect_whole_card(tab)

  // The card is taller now, and the teacher's words still keep clear of it.
  tab.click("Hide")
  for y in [190.0, 206.0] {
    tap(tab, 100, y)
    wait(400ms)
    expect not tab.bounding_box(css(".bubble")).overlaps(tab.bounding_box(css(".player-card")))
  }
}

// Each is inside the window, as wide as its words, and clear of every other button.
fn expect_clear_card_buttons(tab: BrowserTab) {
  (own, all) = (tab.bounding_boxes(css(".player-card button")), tab.bounding_boxes(css("button")))
  window = window_of(tab)
  expect own.size == 2 and not tab.overflows_horizontally(css(".player-card button"))
  for button in own {
    expect is_within(button, window)
    expect all.filter(other => other.overlaps(button)) == [button]
  }
}

fn expect_clear_card_buttons_at_every_width(tab: BrowserTab) {
  for width in [320, 390, 568, 844, 950, 960, 961, 1280] + List.filled_by(50, k => 331 + k * 17) {
    tab.resize(width, 320)
    expect_clear_card_buttons(tab)
  }
}

// Few depend on a young player. The window has to be 960 pixels wide, where a card this short has
// room beside the heading.
fn pick_short_card(tab: BrowserTab) {
  for _ in 0..100 {
    pick_from_close_up(tab)
    tab.press("0")
    wait(300ms)
    if tab.bounding_box(css(".player-card")).width < 695 { return }
  }

  panic("no card was short")
}

test "in a window 960 pixels wide, a click on a short card's × lets the player go" {
  set_time_limit(20m)
  tab = open_playground()
  tab.resize(960, 600)
  wait(100ms)
  tab.press("1")
  wait(12s)
  pick_short_card(tab)
  expect_clear_card_buttons_at_every_width(tab)

  tab.resize(960, 600)
  button = tab.bounding_box("Let them go")
  tab.point_at("Let them go", button.width / 2, button.height / 2)
  tab.pointer_down()
  tab.pointer_up()
  wait(400ms)
  expect not has_card(tab)
  expect tab.count(css("dialog")) == 0 and not is_pressed(tab, "Shout automatically")
}

// Buttons are larger on a touch screen. The long card has a fourth piece of news, and then refusals
// pile up toward it.
test "the card's buttons are whole and clear of all others, at any width and whatever it says" {
  set_time_limit(20m)
  tab = open_playground(has_touch_screen: each(false, true))
  wait(100ms)
  pick_from_close_up(tab)
  tab.press("0")
  wait(300ms)
  expect_clear_card_buttons_at_every_width(tab)

  tab.resize(640, 400)
  tab.click("Line")
  drag_upright(tab, 130)
  tab.click("Pick")
  tap(tab, 70, 190)
  wait(1s)
  expect tab.texts(css(".ribbon-news")) == ["There's no ribbon on their side of the chalk."]
  expect_clear_card_buttons_at_every_width(tab)

  for _ in 0..3 { tab.press("l") }
  drag_upright(tab, 50)
  wait(500ms)
  expect tab.is_visible("That line would miss the playground.")
  for (width, height) in [(320, 480), (568, 320), (667, 375), (844, 390), (1280, 450)] {
    tab.resize(width, height)
    expect_clear_card_buttons(tab)
  }
}

test "in a low window, only the newest refusal shows while there's a card" {
  set_time_limit(20m)
  tab = open_playground()
  wait(100ms)
  tab.press("p")
  wait(400ms)
  press_keys(tab, "l l")
  drag_upright(tab, 50)
  wait(500ms)
  (older, newer) =
    ("That's too close to a line that's already there.", "That line would miss the playground.")
  expect tab.is_visible(newer) and not tab.is_visible(older)

  tab.press("escape")
  wait(500ms)
  expect not has_card(tab) and tab.is_visible(newer) and tab.is_visible(older)
}
