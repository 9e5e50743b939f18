// The panel in which the player puts the children in order.
import extra/sortable { Sortable }
import ./game
import ./portrait { Portrait }
import ./race { Lane, lane_count }
import ./wording { ordinal }

table prompt(picked: Int) -> Str {
  0    => "Tap the child who is really the fastest."
  1    => "Now tap the next fastest."
  2    => "Which of the other two is faster?"
  else => "Drag to change the order, or stop the belts."
}

fn move_pick(move: sortable.Move<Lane>) {
  var picks = copy game.ranking.picks
  move.apply(edit picks, lane => lane)
  game.reorder(picks)
}

pub view Picking() {
  live picks = game.ranking.picks
  live is_complete = game.ranking.is_complete()

  <section class="panel" aria-label="Your ranking">
    <h2>"Who would win on solid floor?"</h2>
    <p class="quiet">
      "Each belt helps its runner or holds her back, and you’re drifting along on one too."
    </p>
    <p class="prompt" role="status">{prompt(@picks.size)}</p>
    <div class="podium">
      <Places/>
      <Sortable
        items={@picks}
        id={lane => lane}
        name={lane => game.race.runners[lane].child.title}
        label="Your order, fastest first"
        class="picks"
        on.move={move_pick(value)}
      >
        view row(lane) { <Portrait child={game.race.runners[lane].child}/> }
      </Sortable>
    </div>
    <div class="actions">
      <button disabled={@picks.is_empty()} on.click={game.reorder([])}>"Clear"</button>
      <button
        class="primary"
        disabled={not @is_complete}
        autofocus={@is_complete}
        on.click={game.stop_belts()}
      >
        "Stop the belts"
      </button>
    </div>
  </section>
}

// The ranking can't be changed once the belts have been stopped.
pub view Racing() {
  <section class="panel" aria-label="Your ranking">
    <h2>"Now for real"</h2>
    <p class="quiet">"The same children run just as hard, with no belt to help or hinder them."</p>
    <p class="prompt">"This is the order that you gave."</p>
    <div class="podium">
      <Places/>
      <ol class="picks locked">
        for lane in game.ranking.picks {
          <li><Portrait child={game.race.runners[lane].child}/></li>
        }
      </ol>
    </div>
    <div class="actions"><button on.click={game.finish()}>"Skip"</button></div>
  </section>
}

view Places() {
  <div class="places" aria-hidden="true">
    for place in 0..lane_count { <span>{ordinal(place)}</span> }
  </div>
}
