// The panel that says how a race came out, and what each belt had been hiding.
import fields
import extra/data_table
import ./child { Child }
import ./eye { Share }
import ./game
import ./portrait { Portrait }
import ./race { Lane, Race }
import ./ranking { Ranking, pair_count }
import ./wording { headline, ordinal, story, trap_note, with_arrow }

data Finisher {
  child: Child,
  said: Text,
  is_right: Bool,
  own: Text,
  belt: Text,
  floor: Text,
  seen: Text,
}

Finisher is fields.Fields

fn finisher(race: Race, ranking: Ranking, place: Int, lane: Lane) -> Finisher {
  runner = race.runners[lane]
  said = ranking.place_of(lane) else panic("a race is run only once everyone is ranked")
  Finisher {
    child: runner.child,
    said: ordinal(said),
    is_right: said == place,
    own: with_arrow(runner.own_velocity()),
    belt: with_arrow(runner.belt),
    floor: with_arrow(runner.floor_velocity()),
    seen: with_arrow(race.seen_velocity(lane)),
  }
}

pub view Result(race: Race, ranking: Ranking, trap_for: Share?) {
  <section class="panel" aria-label="Result">
    <div class="heading">
      <h2>{headline(race, ranking)}</h2>
      <strong class="points" class.right={ranking.has_winner(race)}>
        "+{ranking.points(race)}"
      </strong>
    </div>
    <p class="story quiet">
      "{story(race, ranking)} You had {ranking.right_pairs(race)} of {pair_count} pairs in order."
    </p>
    if trap_for is some(share) { <p class="trap">{trap_note(race, ranking, share)}</p> }
    <Finishers race={race} ranking={ranking}/>
    <small class="drift quiet">
      "Own + belt = floor. Take off your drift of {with_arrow(race.drift)} for what you saw."
    </small>
    <div class="actions">
      <button on.click={game.toggle_replay()}>"Replay"</button>
      <button class="primary" autofocus on.click={game.go_on()}>{game.onward_label}</button>
    </div>
  </section>
}

view Finishers(race: Race, ranking: Ranking) {
  live order = race.finishing_order()
  live rows = List.filled_by(@order.size, place => finisher(race, ranking, place, @order[place]))
  live columns = [
    data_table.column("child", "Finish", sortable: false),
    data_table.column("said", "You said", sortable: false),
    data_table.column("own", "Own", sortable: false, numeric: true),
    data_table.column("belt", "Belt", sortable: false, numeric: true),
    data_table.column("floor", "Floor", sortable: false, numeric: true),
    data_table.column("seen", "Seen", sortable: false, numeric: true),
  ]
  live table = data_table.table(@rows, row => row.child.name, @columns)

  <data_table.Table table={@table} label="Finishing order" cards={false} class="compact">
    view cell(row, field) {
      match field {
        "child" => <Portrait child={row.child}/>
        "said" => <span class={if row.is_right { "right" } else { "wrong" }}>
          "{row.said} {if row.is_right { "✓" } else { "✗" }}"
        </span>
        "own" => <strong class="own">{row.own}</strong>
        else => "{@table.cell_text(row, field)}"
      }
    }
  </data_table.Table>
}
