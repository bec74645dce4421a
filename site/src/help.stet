// The keys, and a dialog that explains the game.
import extra/gestures
import widgets/dialog
import widgets/shortcuts { Command }
import ./game
import ./lessons
import ./tools { Tool }

type Action = use(Tool) | give_ribbon | rub_out | let_go | automatic | explain

// This never changes, but the claim in press_key can't be proved if it's a constant.
live commands: List<Command<Action>> = [
  Command { id: :use(:shout(:hide)), label: "Shout Hide", keys: "1" },
  Command { id: :use(:shout(:midway)), label: "Shout Midway", keys: "2" },
  Command { id: :use(:shout(:triangle)), label: "Shout Triangle", keys: "3" },
  Command { id: :use(:shout(:chase)), label: "Shout Chase", keys: "4" },
  Command { id: :use(:shout(:wander)), label: "Shout Wander", keys: "5" },
  Command { id: :use(:pick), label: "Pick someone", keys: "p" },
  Command { id: :give_ribbon, label: "Give them a ribbon", keys: "r" },
  Command { id: :let_go, label: "Let them go", keys: "escape" },
  Command { id: :use(:line), label: "Draw a line down the middle", keys: "l" },
  Command { id: :rub_out, label: "Rub out the newest line", keys: "backspace" },
  Command { id: :automatic, label: "Shout automatically", keys: "a" },
  Command { id: :explain, label: "How to play", keys: "?" },
]

var listener = shortcuts.Listener()
pub var is_open = false

pub fn open() { @is_open = true }

pub fn press_key(event: KeyEvent) {
  // A key that moves the view never shouts, picks, touches a line, changes the tool or stops the
  // lessons.
  claim if game.move_view called {
    game.ask never called
      and tools.rub_out_newest never called
      and tools.take_up never called
      and tools.use_by_key never called
      and tools.use_by_tap never called
      and lessons.stop never called
      and lessons.toggle never called
  }

  // Nor does the repeat of a key that's held down.
  claim before game.ask(request) { not event.repeat or request == :pick_nobody }
  claim if event.repeat {
    tools.take_up never called
      and tools.use_by_key never called
      and tools.use_by_tap never called
      and tools.rub_out_newest never called
      and lessons.stop never called
      and lessons.toggle never called
  }

  // gestures.key would leave a key to the button that has the focus, but no button wants these.
  if gestures.key(KeyEvent { ..event, target_is_self: true }, 1, 1) is some(motion) {
    game.move_view(motion, 1, 1)
    return
  }

  pressed = @listener.press(event, @commands) else return
  if event.repeat and pressed is :use(_) | :give_ribbon | :rub_out | :automatic { return }
  carry_out(pressed)
}

// A tooltip keeps Esc from the page's handlers, so this hears it first. The tooltip still hides.
task hear_escape {
  run while not @is_open

  loop {
    await Window.wait_for_key("Escape")
    carry_out(:let_go)
  }
}

fn carry_out(pressed: Action) {
  // The key that gives a ribbon leaves the view, the tool and the lessons as they were.
  claim if pressed == :give_ribbon {
    game.move_view never called
      and tools.take_up never called
      and tools.use_by_key never called
      and tools.use_by_tap never called
      and tools.rub_out_newest never called
      and lessons.stop never called
      and lessons.toggle never called
  }

  match pressed {
    :use(tool) => {
      tools.take_up(tool)
      tools.use_by_key()
    }
    :give_ribbon => game.ask(:give_ribbon)
    :rub_out => tools.rub_out_newest()
    :let_go => game.ask(:pick_nobody)
    :automatic => lessons.toggle()
    :explain => open()
  }
}

pub view Help() {
  if @is_open {
    <dialog.Dialog aria-label="How to play" on.close={@is_open = false}>
      // A dialog scrolls to whatever has the focus, which would otherwise be Play, at its end.
      <h2 tabindex="-1" autofocus>"How to play"</h2>
      <p>
        "A hundred thousand players have each picked two others in secret. Nobody knows what shape "
        "the crowd is making, since they only watch their own two."
      </p>
      <p>
        "You're the teacher. Choose a rule, and tap near some players to shout it. They tell their "
        "neighbors, and everyone who hears takes it up. Shout Hide, Triangle or Chase twice in a row "
        "for a new shape. A second Midway or Wander changes less."
      </p>
      <p>
        "Pick a player and press R to give them the nearest ribbon on their side of any lines. Then "
        "drag them to lead a Chase about. Dragging a player needs Pick, but once you have hold of "
        "them you can shout by pressing 1 to 5."
      </p>
      <p>
        "Chalk lines keep different games side by side, since no player, voice or ribbon crosses "
        "one. Choose Line, and drag to draw up to three. Tap one to rub it out, and the newer shout "
        "spreads across. L draws a line down the middle, and Backspace rubs out the newest."
      </p>
      <p>
        "Scroll or pinch to zoom, and drag to look around, or use + and − and the arrow keys. "
        "Pressing 0 shows the whole playground. Time slows down as you get close."
      </p>
      <shortcuts.Sheet commands={@commands}/>
      <button class="primary" on.click={@is_open = false}>"Play"</button>
    </dialog.Dialog>
  }
}
