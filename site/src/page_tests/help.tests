// The dialog that explains the game.
import test_tabs { css, open_tab }
import ./tabs { shows_top_of_help }

with test_tabs

test "the help explains the game, and closes again" {
  tab = open_tab("/")
  tab.click("How to play")
  expect tab.has_text(css("dialog"), "You're the teacher.")
  expect tab.has_text(css("dialog"), "Shout Triangle")
  expect tab.has_text(
    css("dialog"),
    "Shout Hide, Triangle or Chase twice in a row for a new shape.",
  )
  expect tab.has_text(css("dialog"), "0 shows the whole playground.")
  expect tab.has_text(css("dialog"), "no player, voice or ribbon crosses")
  expect tab.has_text(css("dialog"), "L draws a line down the middle, and Backspace rubs out")
  expect tab.has_text(css("dialog"), "press R to give them the nearest ribbon")
  expect tab.has_text(css("dialog"), "Dragging a player needs Pick")
  expect not tab.has_text(css("dialog"), "new partners")
  tab.click("Play")
  expect tab.count(css("dialog")) == 0
}

test "the help opens at its top, in any window and however it was left, and Play and Esc close it" {
  set_time_limit(5m)
  tab = open_tab("/")
  (width, height) = each((375, 667), (960, 600), (640, 400), (320, 480), (667, 320), (1400, 1000))
  tab.resize(width, height)
  tab.click("How to play")
  expect shows_top_of_help(tab)

  tab.focus("Play")  // This scrolls it to its end.
  tab.click("Play")
  expect tab.count(css("dialog")) == 0

  tab.press("?")
  expect shows_top_of_help(tab)

  tab.press("escape")
  expect tab.count(css("dialog")) == 0
}
