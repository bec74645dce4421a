// The teacher's words, beside the place where they were shouted.
import browser
import shading { vec2 }
import viewport
import widgets/floating
import ./game { Announcement }
import ./help
import ./words

// The words go below a shout that's within this many pixels of the top. Above it, they might hide
// the heading or the player's card.
const headroom = 205

// The pixels that the words leave round the teacher, and along the window's edges.
const gap = 22
const margin = 5

// The words would cover the help, so they give way to it.
pub view Bubble() {
  <div role="status">
    if not help.is_open and game.announcement is some(said) { <Words said={said}/> }
  </div>
}

// A panel stays inside the window, and is drawn above the rest of the page.
view Words(said: Announcement) {
  // A tooltip is a panel too, and whichever was shown last is on top.
  task stay_above_tooltips {
    loop {
      await Window.wait_for_match("[role=tooltip]")
      panel = document.query_selector("#words")?.as<HTMLElement>() else continue
      panel.hide_popover()
      panel.show_popover()
    }
  }

  window = vec2(F32(max(viewport.width, 1)), F32(max(viewport.height, 1)))
  at = game.zoom.lens().to_picture(said.at) / game.zoom.window * window
  side: floating.Side = if at.y < headroom { :bottom } else { :top }

  // A panel would follow its anchor out of the window, so the anchor stops at the margin.
  x = shading.clamp(at.x, margin, window.x - margin)
  y = shading.clamp(if side == :top { at.y - gap } else { at.y + gap }, margin, window.y - margin)

  // It also keeps the placement that it began with, so each side has a panel of its own.
  <floating.Panel
    key={side}
    id="words"
    anchor={:point(F64(x), F64(y))}
    placement={floating.Placement { side, align: :center, gap: 0, window_padding: margin }}
  >
    <p class="bubble rule-{said.rule.name}">{words.cry(said.rule)}</p>
  </floating.Panel>
}
