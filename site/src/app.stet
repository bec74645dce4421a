// The page: the playground, with the teacher's controls over it.
import browser
import shading { Vec2, vec2 }
import ./game
import ./player_card { PlayerCard }
import ./rule_bar { RuleBar, Tool }
import ./shouts { Rule }
import ./words

var tool = Tool.shout(:hide)

live hint = match @tool {
  :shout(rule) => "Tap the crowd to shout “{words.cry(rule)}”"
  :pick => "Tap a player to light up everyone who depends on them."
}

fn use_tool(at: Vec2) {
  match @tool {
    :shout(rule) => game.shout(rule, at)
    :pick => game.choose(at)
  }
}

fn place_of(event: PointerEvent) -> Vec2 {
  vec2(F32(event.x / max(event.width, 1)), F32(event.y / max(event.height, 1)))
}

view Page() {
  <main class="dark">
    <canvas
      role="img"
      aria-label="A playground with a hundred thousand players"
      on.mount={game.show_on(element)}
      on.pointerdown={use_tool(place_of(event))}
    ></canvas>
    <header>
      <h1>"Keep Someone Between You"</h1>
      if game.has_gpu == false {
        <p role="alert">"This page needs a browser with WebGPU."</p>
      } else if game.latest_census?.chosen is some(chosen) {
        <PlayerCard chosen={chosen}/>
      } else {
        <p class="hint">{@hint}</p>
      }
    </header>
    <Bubble/>
    <footer><RuleBar tool={@tool} on.choose={@tool = value}/></footer>
  </main>
}

// The teacher's words, over the place where they were shouted.
view Bubble() {
  <div role="status">
    if game.announcement is some(said) {
      <p
        class="bubble rule-{said.rule.name}"
        style.--x="{F64(said.at.x * 100).round_to(1)}%"
        style.--y="{F64(said.at.y * 100).round_to(1)}%"
      >
        {words.cry(said.rule)}
      </p>
    }
  </div>
}
