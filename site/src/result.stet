// The panel that says how a race came out.
import ./game

pub view Result() {
  live winner = game.race.runners[game.race.winner()].child

  <section class="panel" aria-label="Result">
    <h2>"{@winner.title} wins"</h2>
    <div class="actions">
      <button class="primary" autofocus on.click={game.next_race()}>"Next race"</button>
    </div>
  </section>
}
