// The panel in which the player puts the children in order.
import extra/sortable { Sortable }
import ./game
import ./portrait { Portrait }
import ./race { Lane, lane_count }
import ./wording { ordinal }

table prompt(picked: Int) -> Str {
  0    => "Tap the child who is really the fastest."
  1    => "Now tap the next fastest."
  2    => "Which of the other two is faster?"
  else => "Drag to change the order, or start the race."
}

fn move_pick(move: sortable.Move<Lane>) {
  var picks = copy game.ranking.picks
  move.apply(edit picks, lane => lane)
  game.reorder(picks)
}

pub view Picking() {
  live picks = game.ranking.picks

  <section class="panel" aria-label="Your ranking">
    <h2>"Who would win on solid floor?"</h2>
    <p class="quiet">
      "Each belt helps its runner or holds her back, and you’re drifting along on one too."
    </p>
    <p class="prompt" role="status">{prompt(@picks.size)}</p>
    <div class="podium">
      <div class="places" aria-hidden="true">
        for place in 0..lane_count { <span>{ordinal(place)}</span> }
      </div>
      <Sortable
        items={@picks}
        id={lane => lane}
        name={lane => game.race.runners[lane].child.title}
        label="Your order, fastest first"
        class="picks"
        on.move={move_pick(value)}
      >
        view row(lane) { <Portrait child={game.race.runners[lane].child}/> }
      </Sortable>
    </div>
    <div class="actions">
      <button disabled={@picks.is_empty()} on.click={game.reorder([])}>"Clear"</button>
    </div>
  </section>
}
