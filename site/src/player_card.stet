// Gives away the chosen player's secret, and has a button to give them a ribbon.
import icons { Icon }
import ./census { Chosen }
import ./game
import ./words

pub view PlayerCard(chosen: Chosen) {
  <aside class="player-card rule-{chosen.rule.name}" aria-label="The chosen player">
    <h2>
      {words.name_of(chosen.player)}
      <small>" {words.number_of(chosen.player)}"</small>
    </h2>
    // This is never disabled, or it would lose the focus as it's pressed.
    <button class="give small" on.click={game.ask(:give_ribbon)}>"Give them a ribbon"</button>
    <button
      class="let-go ghost icon small"
      aria-label="Let them go"
      on.click={game.ask(:choose_nobody)}
    >
      <Icon name={icons.x}/>
    </button>
    <p class="secret">{words.secret_of(chosen)}</p>
    <p class="dependents">{words.dependents_of(chosen)}</p>
    <p class="ribbon-news" role="status">{words.ribbon_news(chosen.prospect)}</p>
  </aside>
}
