// The end of a trip or a flight: a boarding pass with the player's score, and the list of its
// races.
import browser
import fields
import icons { Icon }
import time { Date }
import extra/data_table
import widgets/toasts
import ./child { Child }
import ./commands
import ./eye { Share }
import ./game
import ./journal { Journal, trip_length }
import ./logbook { Flight }
import ./portrait { Portrait }
import ./progress { marks_of }
import ./ranking { full_points }
import ./round { Round, total_points, winners_spotted }
import ./wording { share_in_words }

const most_points = trip_length * full_points

table cabin(points: Int) -> Str {
  0..=399   => "Standby"
  400..=559 => "Economy"
  560..=719 => "Business"
  else      => "First class"
}

fn summary(rounds: [Round], figure: Share?) -> Text {
  eye = if figure is some(share) { " I subtract about {share}% of a belt." } else { "" }
  "{marks_of(rounds)} {total_points(rounds)}/{most_points}.{eye}"
}

fn trip_summary(journal: Journal) -> Text {
  "Who Is Really Running {summary(journal.trip, journal.last_reading())}"
}

fn flight_summary(flight: Flight) -> Text {
  score = summary(flight.rounds, flight.eye().figure())
  link = "{window.origin}{window.location.pathname}?flight={flight.date}"
  "Who Is Really Running, flight of {flight.date}: {score} {link}"
}

action copy_summary(text: Text) {
  skip if running

  if await Clipboard.write(text) {
    toasts.show("Copied your result.", kind: :success)
  } else {
    toasts.show("This browser wouldn’t copy it.", kind: :error)
  }
}

// The pass takes the focus. If New trip did, a second Enter would throw the pass away unread.
pub view BoardingPass(rounds: List<Round>, figure: Share?, best: Int? = none, date: Date? = none) {
  live points = total_points(rounds)

  <article class="pass" aria-label="Boarding pass" tabindex="-1" autofocus>
    <p class="airline">
      <Icon name={icons.plane_takeoff}/>
      "Boarding pass"
      if date is some(day) { <span class="date">"{day}"</span> }
    </p>
    <h2>{cabin(@points)}</h2>
    if best is some(to_beat) {
      if @points > to_beat {
        <p class="best stamp">"New best"</p>
      } else {
        <p class="best">"Your best is {to_beat}"</p>
      }
    }
    <dl>
      <div><dt>"Points"</dt><dd>"{@points}" <small>" of {most_points}"</small></dd></div>
      <div>
        <dt>"Winners"</dt>
        <dd>"{winners_spotted(rounds)}" <small>" of {trip_length}"</small></dd>
      </div>
      <div><dt>"You subtract"</dt><dd>{share_in_words(figure)}</dd></div>
    </dl>
    <div class="stub"></div>
  </article>
}

// `share` is what the meter said after this race.
data Leg { number: Int, winner: Child, picked: Child, points: Int, share: Text }
Leg is fields.Fields

fn legs(rounds: [Round], readings: [Share?]?) -> List<Leg> {
  List.filled_by(rounds.size, index => {
    round = rounds[index]
    Leg {
      number: index + 1,
      winner: round.race.runners[round.race.winner()].child,
      picked: round.race.runners[round.ranking.picks[0]].child,
      points: round.points(),
      share: if readings is some(figures) { share_in_words(figures[index]) } else { "" },
    }
  })
}

view Legs(label: Str, rounds: List<Round>, readings: List<Share?>? = none) {
  live rows = legs(rounds, readings)
  live columns = [
    data_table.column("number", "Race", sortable: false),
    data_table.column("winner", "Winner", sortable: false),
    data_table.column("picked", "Your pick", sortable: false),
    data_table.column("points", "Points", sortable: false),
    data_table.column(
      "share",
      "Your eye",
      sortable: false,
      hidden: readings is none,
      numeric: true,
    ),
  ]
  live table = data_table.table(@rows, row => "{row.number}", @columns)

  <data_table.Table table={@table} label={label} cards={false} class="compact">
    view cell(row, field) {
      match field {
        "winner" => <Portrait child={row.winner}/>
        "picked" => <span class={if row.picked == row.winner { "right" } else { "wrong" }}>
          {row.picked.title}
        </span>
        else => "{@table.cell_text(row, field)}"
      }
    }
  </data_table.Table>
}

pub view TripLog(journal: Journal) {
  <section class="panel" aria-label="Your trip">
    <h2>"You’ve reached the gate"</h2>
    <Legs label="This trip’s races" rounds={journal.trip} readings={journal.readings()}/>
    <div class="actions">
      <button on.click={copy_summary(trip_summary(journal))}>"Copy my result"</button>
      <button class="primary" on.click={game.new_trip()}>"New trip"</button>
    </div>
  </section>
}

pub view Landed(flight: Flight) {
  <section class="panel" aria-label="Your flight">
    <h2>"You’ve landed"</h2>
    <p class="quiet">"Friends who open your result’s link get the same eight races."</p>
    <Legs label="This flight’s races" rounds={flight.rounds}/>
    <div class="actions">
      <button on.click={commands.show_log(true)}>"My flights"</button>
      <button class="primary" on.click={copy_summary(flight_summary(flight))}>
        "Copy my result"
      </button>
    </div>
  </section>
}
