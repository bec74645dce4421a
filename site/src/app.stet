// The page: the playground, with the teacher's controls over it.
must only panic explicitly

import browser
import icons { Icon }
import extra/zoomable/buttons
import widgets/toasts
import ./bubble { Bubble }
import ./game
import ./help { Help }
import ./lag { Lag, NoLag }
import ./lessons
import ./player_card { PlayerCard }
import ./pointer
import ./tool_bar { ToolBar }
import ./tools
import ./words
import ./zoom

with Lag = NoLag {}

live hint = match tools.chosen {
  :shout(_) if lessons.are_on =>
    "Everyone has secretly picked two others. Choose a rule, and tap to shout it."
  :shout(rule) => "Tap the crowd to shout “{words.cry(rule)}”"
  :pick => "Tap a player to light up everyone who depends on them, or drag one about."
  :line => "Drag to draw a line that nobody can cross, or tap one to rub it out."
}

view Page() {
  <main class="dark" on.keydown={help.press_key(event)}>
    <canvas
      role="img"
      aria-label="A playground with a hundred thousand players"
      on.mount={game.show_on(element)}
      on.pointerdown={pointer.press(event)}
      on.pointermove={pointer.move(event)}
      on.pointerup={pointer.lift(event)}
      on.pointercancel={pointer.cancel(event)}
      on.wheel.prevent={pointer.turn_wheel(event)}
    ></canvas>
    <header>
      <h1>"Keep Someone Between You"</h1>
      if game.has_gpu == false {
        <p role="alert">"This page needs a browser with WebGPU."</p>
      } else if game.latest_census?.picked is some(picked) {
        <PlayerCard picked={picked}/>
      } else {
        <p class="hint">{@hint}</p>
        if game.latest_census is some(counted) and counted.following(:chase) > 0 {
          <p class="handovers rule-chase">{words.handovers(counted.handovers)}</p>
        }
      }
    </header>
    <div class="corner">
      <button
        class="ghost icon"
        aria-label="Shout automatically"
        aria-pressed={lessons.are_on}
        data-tip="Shout automatically"
        on.click={lessons.toggle()}
      >
        <Icon name={icons.repeat}/>
      </button>
      <button
        class="ghost icon"
        aria-label="How to play"
        data-tip="How to play"
        on.click={help.open()}
      >
        <Icon name={icons.info}/>
      </button>
    </div>
    <Help/>
    <Bubble/>
    <toasts.ToastList/>
    <div class="zoom">
      <buttons.Buttons
        can_zoom_in={game.zoom.scale() < zoom.closest}
        can_zoom_out={game.zoom.scale() > 1}
        on.zoom={game.zoom_by(value)}
      />
    </div>
    <footer><ToolBar tool={tools.chosen} on.choose={tools.take_up(value)}/></footer>
  </main>
}
