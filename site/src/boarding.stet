// The end of a trip or a flight: a boarding pass with the player's score, and the list of its
// races.
import fields
import icons { Icon }
import extra/data_table
import widgets/toasts
import ./address
import ./child { Child }
import ./commands
import ./eye { Share }
import ./game
import ./journey { Pass }
import ./portrait { Portrait }
import ./progress { marks_of }
import ./round { Round, total_points, winners_spotted }
import ./wording { share_in_words }

table cabin(points: Int) -> Str {
  0..=399   => "Standby"
  400..=559 => "Economy"
  560..=719 => "Business"
  else      => "First class"
}

fn summary(pass: Pass) -> Text {
  eye = if pass.figure is some(share) { " I subtract about {share}% of a belt." } else { "" }
  score = "{marks_of(pass.rounds)} {total_points(pass.rounds)}/{pass.kind.most_points()}.{eye}"
  date = pass.date else return "Who Is Really Running {score}"
  "Who Is Really Running, flight of {date}: {score} {address.link_to(date)}"
}

action copy_summary(text: Text) {
  skip if running

  if await Clipboard.write(text) {
    toasts.show("Copied your result.", kind: :success)
  } else {
    toasts.show("This browser wouldn’t copy it.", kind: :error)
  }
}

// The pass takes the focus. If New trip did, a second Enter would throw the pass away unread.
pub view BoardingPass(pass: Pass) {
  live points = total_points(pass.rounds)

  <article class="pass" aria-label="Boarding pass" tabindex="-1" autofocus>
    <p class="airline">
      <Icon name={icons.plane_takeoff}/>
      "Boarding pass"
      if pass.date is some(date) { <span class="date">"{date}"</span> }
    </p>
    <h2>{cabin(@points)}</h2>
    if pass.best is some(to_beat) {
      if @points > to_beat {
        <p class="best stamp">"New best"</p>
      } else {
        <p class="best">"Your best is {to_beat}"</p>
      }
    }
    <dl>
      <div>
        <dt>"Points"</dt><dd>"{@points}" <small>" of {pass.kind.most_points()}"</small></dd>
      </div>
      <div>
        <dt>"Winners"</dt>
        <dd>"{winners_spotted(pass.rounds)}" <small>" of {pass.kind.length}"</small></dd>
      </div>
      <div><dt>"You subtract"</dt><dd>{share_in_words(pass.figure)}</dd></div>
    </dl>
    <div class="stub"></div>
  </article>
}

// `share` is what the meter said after this race.
data Leg { number: Int, winner: Child, picked: Child, points: Int, share: Text }
Leg is fields.Fields

fn legs(rounds: [Round], readings: [Share?]?) -> List<Leg> {
  List.filled_by(rounds.size, index => {
    round = rounds[index]
    Leg {
      number: index + 1,
      winner: round.race.runners[round.race.winner()].child,
      picked: round.race.runners[round.ranking.picks[0]].child,
      points: round.points(),
      share: if readings is some(figures) { share_in_words(figures[index]) } else { "" },
    }
  })
}

view Legs(pass: Pass, readings: List<Share?>? = none) {
  live rows = legs(pass.rounds, readings)
  live columns = [
    data_table.column("number", "Race", sortable: false),
    data_table.column("winner", "Winner", sortable: false),
    data_table.column("picked", "Your pick", sortable: false),
    data_table.column("points", "Points", sortable: false),
    data_table.column(
      "share",
      "Your eye",
      sortable: false,
      hidden: readings is none,
      numeric: true,
    ),
  ]
  live table = data_table.table(@rows, row => "{row.number}", @columns)

  <data_table.Table table={@table} label={pass.kind.races_label} cards={false} class="compact">
    view cell(row, field) {
      match field {
        "winner" => <Portrait child={row.winner}/>
        "picked" => <span class={if row.picked == row.winner { "right" } else { "wrong" }}>
          {row.picked.title}
        </span>
        else => "{@table.cell_text(row, field)}"
      }
    }
  </data_table.Table>
}

// The panel beside a pass.
pub view Arrival(pass: Pass) {
  match pass.kind {
    :trip => <TripLog pass={pass}/>
    :flight => <Landed pass={pass}/>
  }
}

view TripLog(pass: Pass) {
  <section class="panel" aria-label="Your trip">
    <h2>"You’ve reached the gate"</h2>
    <Legs pass={pass} readings={game.journey.journal.readings()}/>
    <div class="actions">
      <button on.click={copy_summary(summary(pass))}>"Copy my result"</button>
      <button class="primary" on.click={game.new_trip()}>"New trip"</button>
    </div>
  </section>
}

view Landed(pass: Pass) {
  <section class="panel" aria-label="Your flight">
    <h2>"You’ve landed"</h2>
    <p class="quiet">"Friends who open your result’s link get the same eight races."</p>
    <Legs pass={pass}/>
    <div class="actions">
      <button on.click={commands.show_log(true)}>"My flights"</button>
      <button class="primary" on.click={copy_summary(summary(pass))}>"Copy my result"</button>
    </div>
  </section>
}
