// The buttons in a phone's window. The card's are in card.tests.
import test_tabs { css, open_tab, wait }
import ./pixels { draw_frames, shows_line_at }
import ./tabs { followers, is_within, open_playground, window_of }

with test_tabs

test "every button fits on a phone" {
  tab = open_tab("/")
  tab.resize(360, 740)
  for label in ["Hide", "Wander", "Pick", "Line", "Zoom in", "How to play"] {
    box = tab.bounding_box(label)
    expect box.x >= 0 and box.x + box.width <= 360 and box.y + box.height <= 740
  }
}

test "on a phone, all seven tools are whole, and L draws its line from the top to the bottom" {
  set_time_limit(20m)
  tab = open_playground()
  tab.resize(390, 760)
  tab.press("l")
  draw_frames(tab, 3)
  expect [70.0, 380.0, 650.0].all(y => shows_line_at(tab, 195, y))

  tools = tab.bounding_boxes(css(".tool"))
  expect tools.size == 7 and tools.all(tool => is_within(tool, window_of(tab)))
  expect followers(tab)[4] == 100_000
  for part in tab.bounding_boxes(css(".tool > span, .tool > small, .tool > svg")) {
    expect tools.any(tool => is_within(part, tool))
  }

  tab.press("l")
  wait(500ms)
  notice = tab.bounding_box(css(".toast"))
  expect is_within(notice, window_of(tab))
  expect not tab.bounding_boxes(css(".zoom button, .tools")).any(other => notice.overlaps(other))
}
