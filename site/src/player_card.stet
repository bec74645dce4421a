// Gives away the picked player's secret, and has a button to give them a ribbon.
import icons { Icon }
import ./census { Picked }
import ./game
import ./words

pub view PlayerCard(picked: Picked) {
  <aside class="player-card rule-{picked.rule.name}" aria-label="The chosen player">
    <h2>
      {words.name_of(picked.player)}
      <small>" {words.number_of(picked.player)}"</small>
    </h2>
    // This is never disabled, or it would lose the focus as it's pressed.
    <button class="give small" on.click={game.ask(:give_ribbon)}>"Give them a ribbon"</button>
    <button
      class="let-go ghost icon small"
      aria-label="Let them go"
      on.click={game.ask(:pick_nobody)}
    >
      <Icon name={icons.x}/>
    </button>
    <p class="secret">{words.secret_of(picked)}</p>
    <p class="dependents">{words.dependents_of(picked)}</p>
    <p class="ribbon-news" role="status">{words.ribbon_news(picked.prospect)}</p>
  </aside>
}
