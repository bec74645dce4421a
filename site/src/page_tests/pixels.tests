// Reads back what's drawn on the canvas, in the page's tests. Only `draw_frames` draws, and the
// rest look at the last frame that it drew.
import shading
import test_tabs { BrowserTab, TestColor, css, wait }

// Each frame is a tenth of a second. Drawing is slow, so it's turned off again afterward.
pub fn draw_frames(tab: BrowserTab, count: Int) {
  tab.set_gpu_drawing(true)
  wait(100ms * count)
  tab.set_gpu_drawing(false)
}

// The colors of a small square of pixels, since any one of them may fall between the players.
pub fn colors_around(tab: BrowserTab, x: F64, y: F64) -> List<TestColor> {
  List.filled_by(25, k => tab.color_at(css("canvas"), x + F64(k % 5 - 2), y + F64(k / 5 - 2)))
}

pub fn scattered_colors(tab: BrowserTab) -> List<TestColor> {
  List.filled_by(
    150,
    k => tab.color_at(css("canvas"), F64(20 + k % 15 * 41), F64(40 + k / 15 * 29)),
  )
}

// ## Colors

pub fn is_asphalt(color: TestColor) -> Bool { 10 < color.r <= color.g <= color.b < 60 }

pub fn is_wanderer(color: TestColor) -> Bool { color.b > 80 and color.b > color.g }

pub fn is_hider(color: TestColor) -> Bool { color.r > 150 and color.r > color.b + 40 }

pub fn is_white(color: TestColor) -> Bool { min(color.r, min(color.g, color.b)) > 215 }

// The halo round a holder is pale, so only the silk is this red.
pub fn is_ribbon(color: TestColor) -> Bool { color.r > 180 and color.g < Int(color.r) - 70 }

// ## Marks

// Whether the picked player's ring has its center here, give or take `within` pixels each way.
pub fn shows_ring_at(tab: BrowserTab, x: F64, y: F64, within: u8 = 0) -> Bool {
  for down in -Int(within)..=Int(within) {
    for across in -Int(within)..=Int(within) {
      if has_pale_circle(tab, x + F64(across), y + F64(down)) { return true }
    }
  }

  false
}

// The picked player's ring is 6.3 pixels in radius, which is larger than their partners' rings.
fn has_pale_circle(tab: BrowserTab, x: F64, y: F64) -> Bool {
  for k in 0..12 {
    out = shading.direction(F32(k) * 0.5236) * 6.3
    color = tab.color_at(css("canvas"), x + F64(out.x), y + F64(out.y))
    if min(color.r, min(color.g, color.b)) < 130 { return false }
  }

  true
}

fn is_black(color: TestColor) -> Bool { max(color.r, max(color.g, color.b)) < 12 }

// Nothing else is white with a black edge, apart from the picked player's marks.
pub fn shows_line_at(tab: BrowserTab, x: F64, y: F64) -> Bool {
  is_white(tab.color_at(css("canvas"), x, y)) and colors_around(tab, x, y).any(is_black)
}
