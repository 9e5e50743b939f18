// The dialog that lists the player's finished flights.
import fields
import extra/data_table { Query }
import widgets/dialog
import ./address
import ./charts { Charts }
import ./game
import ./logbook { Flight, best_of, log_length }
import ./progress { marks_of }
import ./wording { share_in_words }

data Entry { date: Text, marks: Text, points: Int, eye: Text }
Entry is fields.Fields

pub view MyFlights(on.close) {
  <dialog.Dialog class="log" aria-label="My flights" on.close={on.close()}>
    <h2 tabindex="-1" autofocus>"My flights"</h2>
    if game.log.is_empty() {
      <p>
        "You haven’t finished a flight yet. There’s one each day, with the same eight races for everyone."
      </p>
    } else {
      <Charts log={game.log}/>
      <Entries log={game.log}/>
    }
    <div class="actions">
      <button on.click={on.close()}>"Close"</button>
      <button
        class="primary"
        on.click={
          address.fly_today()
          on.close()
        }
      >
        "Today’s flight"
      </button>
    </div>
  </dialog.Dialog>
}

view Entries(log: List<Flight>) {
  live best = best_of(log).map(flight => "{flight.date}")
  live rows = log.map(flight => Entry {
    date: "{flight.date}",
    marks: marks_of(flight.rounds),
    points: flight.points(),
    eye: share_in_words(flight.eye().figure()),
  })

  live columns = [
    data_table.column("date", "Date", sortable: false),
    data_table.column("marks", "Races", sortable: false),
    data_table.column("points", "Points", sortable: false),
    data_table.column("eye", "Eye", sortable: false, numeric: true),
  ]
  live table = data_table.table(@rows, row => row.date, @columns, Query { page_size: log_length })

  <data_table.Table table={@table} label="Finished flights" cards={false} class="compact">
    view cell(row, field) {
      "{@table.cell_text(row, field)}"
      if field == "date" and row.date == @best { " " <strong class="best">"Best"</strong> }
    }
  </data_table.Table>
}
