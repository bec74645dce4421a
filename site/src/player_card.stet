// Gives away the chosen player's secret.
import icons { Icon }
import ./census { Chosen }
import ./game
import ./words

pub view PlayerCard(chosen: Chosen) {
  <aside class="player-card rule-{chosen.rule.name}" aria-label="The chosen player">
    <h2>
      {words.name_of(chosen.player)}
      <small>" {words.number_of(chosen.player)}"</small>
    </h2>
    <button class="ghost icon small" aria-label="Let them go" on.click={game.ask(:choose_nobody)}>
      <Icon name={icons.x}/>
    </button>
    <p class="secret">{words.secret_of(chosen)}</p>
    <p class="dependents">{words.dependents_of(chosen)}</p>
  </aside>
}
