// Where the teacher's words are shown.
import test_tabs { BoundingBox, BrowserTab, css, wait }
import ../words
import ./controls { tap }
import ./tabs { is_within, open_playground, window_of }

with test_tabs

fn open_with_card(width: Int, height: Int) -> BrowserTab {
  tab = open_playground()
  tab.resize(width, height)
  wait(100ms)
  tab.press("p")
  wait(400ms)
  tab.click("Hide")
  tab
}

test "words that are shouted just under the corner buttons or the card are clear of both" {
  set_time_limit(20m)
  (width, height) = each((640, 400), (375, 667))
  tab = open_with_card(width, height)
  (card, corner) = (tab.bounding_box(css(".player-card")), tab.bounding_box(css(".corner")))
  shade = BoundingBox { ..window_of(tab), height: 64 }
  for x in [corner.x + corner.width / 2, card.x + card.width / 2] {
    tap(tab, x, card.y + card.height + 3)
    wait(400ms)
    words = tab.bounding_box(css(".bubble"))
    expect is_within(words, window_of(tab))
    expect not [card, corner, shade].any(other => words.overlaps(other))
  }

  // Further down, they go above the shout again.
  tap(tab, 200, 250)
  wait(400ms)
  expect tab.bounding_box(css(".bubble")).y < 200
}

// How far a point is from a box, across or down.
fn gap_to(box: BoundingBox, x: F64, y: F64) -> F64 {
  max(max(box.x - x, x - box.x - box.width), max(box.y - y, y - box.y - box.height))
}

// The words are whole, on top of anything that they overlap, and beside the shout without hiding
// the teacher. If the shout is out of the window, they're at the edge that's nearest to it.
fn expect_words_at(tab: BrowserTab, x: F64, y: F64) {
  wait(300ms)
  (words, window) = (tab.bounding_box(css(".bubble")), window_of(tab))
  expect is_within(words, window)

  others = tab.bounding_boxes(css("main > header, .corner, .zoom button, .tools"))
    + [BoundingBox { ..window, height: 64 }]
  is_above_page = tab.count(css(":popover-open .bubble")) == 1
  expect is_above_page or not others.any(other => words.overlaps(other))

  expect gap_to(words, x.clamp(0, window.width), y.clamp(0, window.height)) < 25
  expect gap_to(words, x, y) > 6
}

test "wherever the shout is, its words are whole, uncovered and beside it" {
  set_time_limit(20m)
  (width, height) = each((640, 400), (375, 667))
  tab = open_with_card(width, height)
  for x in [2, width / 2, width - 2] {
    for y in [2, 110, 250, height - 2] {
      tap(tab, F64(x), F64(y))
      expect_words_at(tab, F64(x), F64(y))
    }
  }
}

test "the words stay with the shout as the view moves, and wait at the edge once it's out of sight" {
  set_time_limit(20m)
  tab = open_playground()
  wait(100ms)
  for (x, y) in [(200.0, 130.0), (400.0, 270.0)] {
    tap(tab, x, y)
    expect_words_at(tab, x, y)
    for scale in [2.0, 4.0, 8.0] {
      tab.press("+")
      expect_words_at(tab, 320 + (x - 320) * scale, 200 + (y - 200) * scale)
    }

    tab.press("0")
  }
}

test "longer words from the same spot still fit, and a tap goes through them" {
  set_time_limit(20m)
  tab = open_playground()
  wait(100ms)
  for rule in ["Wander", "Hide"] {
    tab.click(rule)
    tap(tab, 600, 250)
    expect_words_at(tab, 600, 250)
  }

  expect gap_to(tab.bounding_box(css(".bubble")), 450, 200) < 0
  tap(tab, 450, 200)
  expect_words_at(tab, 450, 200)
}

test "the words give way to the help" {
  set_time_limit(20m)
  tab = open_playground()
  wait(100ms)
  tab.press("1")
  wait(200ms)
  expect tab.count(css(".bubble")) == 1

  tab.press("?")
  expect tab.count(css(".bubble")) == 0

  tab.press("escape")
  expect tab.count(css(".bubble")) == 1
}
