// What the page's tests share: opening the page, and reading back what it says.
import test_tabs { BoundingBox, BrowserTab, css, open_blank_tab, role, wait }
import ../lag { Lag }
import ../roster
import ../strolling

// The GPU is run in software, so the window is small and nothing is drawn until a test looks. At
// this size a meter is 1.6 pixels, and the playground's center is at (320, 190).
pub fn open_playground(has_touch_screen: Bool = false) -> BrowserTab {
  set_up = open_blank_tab()
  if has_touch_screen { set_up.add_touch_screen() }
  set_up.add_gpu()
  set_up.resize(640, 400)
  set_up.set_frame_rate(10)
  set_up.set_gpu_drawing(false)
  set_up.visit("/")
  set_up
}

pub fn open_with_chalk() -> BrowserTab {
  tab = open_playground()
  wait(100ms)
  tab.click("Line")
  tab
}

// A GPU that takes a second to say who is in view.
pub data SlowGpu {}

pub SlowGpu is Lag {
  fn added_ms(self) -> u16 { 1000 }
}

// Where a player starts, in the window.
pub fn start_of(player: roster.PlayerId) -> (F64, F64) {
  at = strolling.place_in_cloud(player, 0) * 1.6
  (320 + F64(at.x), 190 + F64(at.y))
}

// ## What the page says

// The numbers on the rules' buttons.
pub fn followers(tab: BrowserTab) -> List<Int> {
  tab.texts(css(".followers")).map(text => text.replace(",", "").to_int() else -1)
}

pub fn snatches_shown(tab: BrowserTab) -> Int {
  tab.texts(css(".handovers"))[0].words().list()[3].to_int() else panic("there's no count")
}

pub fn is_pressed(tab: BrowserTab, label: Str) -> Bool {
  tab.attribute(role(:button, label), "aria-pressed") == "true"
}

pub fn notices(tab: BrowserTab) -> List<Text> { tab.texts(css(".toast")) }

pub fn words_shown(tab: BrowserTab) -> List<Text> { tab.texts(css(".bubble")) }

// Where in the window the teacher stands, going by their words.
pub fn shout_spot(tab: BrowserTab) -> (F64, F64) {
  words = tab.bounding_box(css(".bubble"))
  is_above = tab.attribute(css("#words"), "data-side") == "top"
  y = if is_above { words.y + words.height + 22 } else { words.y - 22 }
  ((words.x + words.width / 2).round(), y.round())
}

pub fn has_card(tab: BrowserTab) -> Bool { tab.count(css(".player-card")) == 1 }

pub fn player_on_card(tab: BrowserTab) -> roster.PlayerId {
  number = tab.texts(css(".player-card h2 small"))[0].replace("no.", "").replace(",", "")
  u32((number.trim().to_int() else panic("the card has no number")) - 1)
}

pub fn says_has_ribbon(tab: BrowserTab) -> Bool {
  tab.has_text(css(".player-card"), "They have a ribbon.")
}

// ## Layout

pub fn window_of(tab: BrowserTab) -> BoundingBox { tab.bounding_box(css("canvas")) }

pub fn is_within(inner: BoundingBox, outer: BoundingBox) -> Bool {
  outer.x <= inner.x <= outer.x + outer.width - inner.width
    and outer.y <= inner.y <= outer.y + outer.height - inner.height
}

pub fn shows_top_of_help(tab: BrowserTab) -> Bool {
  wait(500ms)
  frame = tab.bounding_box(css("dialog"))
  is_within(tab.bounding_box(css("dialog h2")), frame)
    and is_within(tab.bounding_box(css("dialog h2 + p")), frame)
}

pub const button_labels: List<Text> = [
  "Shout automatically", "How to play", "Zoom in", "Zoom out", "Show all", "Hide", "Midway",
  "Triangle", "Chase", "Wander", "Pick", "Line", "Give them a ribbon", "Let them go",
]

pub const card_labels: List<Text> = ["Give them a ribbon", "Let them go"]

// What moving the view has to leave alone.
pub data PageState {
  pressed: List<Bool>,
  focused: List<Bool>,
  card: List<Text>,
  followers: List<Int>,
}

pub fn state_of(tab: BrowserTab) -> PageState {
  selectors = button_labels.map(label => "button[aria-label='{label}']") + ["button.give"]
  PageState {
    pressed: selectors.map(button => tab.count(css("{button}[aria-pressed=true]")) == 1),
    focused: selectors.map(button => tab.count(css("{button}:focus")) == 1),
    card: tab.texts(css(".player-card h2")),
    followers: followers(tab),
  }
}
