// The buttons that choose what a tap does. Each rule's also shows how many players obey it.
import icons { Icon }
import widgets/tooltips
import ./game
import ./roster
import ./shouts { Rule }
import ./tools { Tool }
import ./words

pub const rules: [Rule; 5] = [:hide, :midway, :triangle, :chase, :wander]

pub view ToolBar(tool: Tool, on.choose: Tool) {
  <div class="tools" role="group" aria-label="What a tap does">
    for rule in rules key rule {
      followers = game.latest_census?.following(rule) else 0
      <button
        class="plain tool rule-{rule.name}"
        aria-label={words.name(rule)}
        aria-pressed={tool == :shout(rule)}
        data-tip={words.cry(rule)}
        on.click={on.choose(:shout(rule))}
      >
        <Diagram rule={rule}/>
        <span>{words.name(rule)}</span>
        <small class="followers">{followers.with_commas()}</small>
        <i class="share" style.width="{followers * 100 / roster.player_count}%"></i>
      </button>
    }
    <button
      class="plain tool pick"
      aria-label="Pick"
      aria-pressed={tool == :pick}
      data-tip="See who depends on one player"
      on.click={on.choose(:pick)}
    >
      <Icon name={icons.scan_search}/>
      <span>"Pick"</span>
      <small>"a player"</small>
    </button>
    <button
      class="plain tool line"
      aria-label="Line"
      aria-pressed={tool == :line}
      data-tip="Divide the playground"
      on.click={on.choose(:line)}
    >
      <Icon name={icons.pencil_line}/>
      <span>"Line"</span>
      <small>"in chalk"</small>
    </button>
  </div>
  <tooltips.Tooltips/>
}

// The filled dot is the player, and the rings are their partners.
view Diagram(rule: Rule) {
  <svg class="diagram" viewBox="0 0 48 28" aria-hidden="true">
    match rule {
      :hide => {
        <path d="M10 14h7M26 14h11"/>
        <circle class="me" cx="7" cy="14" r="4"/>
        <circle cx="21" cy="14" r="4"/>
        <circle cx="42" cy="14" r="4"/>
      }
      :midway => {
        <path d="M10 14h28"/>
        <circle cx="6" cy="14" r="4"/>
        <circle class="me" cx="24" cy="14" r="4"/>
        <circle cx="42" cy="14" r="4"/>
      }
      :triangle => {
        <path d="M13 19 24 6l11 13M14 22h20"/>
        <circle cx="10" cy="22" r="4"/>
        <circle class="me" cx="24" cy="6" r="4"/>
        <circle cx="38" cy="22" r="4"/>
      }
      :chase => {
        <path class="ribbon" d="M16 15c4-12 7 10 11-1s7 3 11-3"/>
        <circle class="me" cx="7" cy="18" r="4"/>
        <circle cx="42" cy="9" r="4"/>
      }
      :wander => {
        <path d="M4 21c8 6 22-2 18-11s-13 3-3 9 15-2 18-6"/>
        <circle class="me" cx="40" cy="10" r="4"/>
      }
    }
  </svg>
}
