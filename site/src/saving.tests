import test_tabs { css }
import ./helpers/page { clock_at, mouse_screen, noon, open_page, whereabouts }

with test_tabs
with Clock = clock_at(noon)

// The page saved these texts on 2027-01-09, after one race of a trip and two of that day's flight.
// They're written out, so that they stay as they are if the page comes to save something else.
const trip_round =
  `{"race":{"runners":[{"child":"emi","speed":7,"heading":"backward","belt":4,"start":44},`
    + `{"child":"bisi","speed":6,"heading":"forward","belt":1,"start":33},`
    + `{"child":"hope","speed":4,"heading":"forward","belt":-2,"start":70},`
    + `{"child":"fern","speed":9,"heading":"forward","belt":-3,"start":54}],"drift":2},`
    + `"ranking":{"picks":[0,1,2,3]}}`

const flown_rounds =
  `{"race":{"runners":[{"child":"gita","speed":4,"heading":"backward","belt":-4,"start":51},`
    + `{"child":"ada","speed":5,"heading":"backward","belt":-5,"start":51},`
    + `{"child":"cleo","speed":8,"heading":"backward","belt":3,"start":71},`
    + `{"child":"bisi","speed":9,"heading":"forward","belt":-3,"start":41}],"drift":-1},`
    + `"ranking":{"picks":[3,2,1,0]}},`
    + `{"race":{"runners":[{"child":"bisi","speed":3,"heading":"forward","belt":5,"start":27},`
    + `{"child":"dita","speed":6,"heading":"forward","belt":1,"start":46},`
    + `{"child":"ada","speed":4,"heading":"forward","belt":-1,"start":26},`
    + `{"child":"emi","speed":5,"heading":"backward","belt":3,"start":48}],"drift":-3},`
    + `"ranking":{"picks":[1,3,2,0]}}`

const journal_text = `{"trip":[`
  + trip_round
  + `],"earlier":[`
  + trip_round
  + ","
  + flown_rounds
  + `],"settled":[null]}`

const flights_text = `{"flights":{"2027-01-09":[` + flown_rounds + `]},"dropped":[]}`

test "an earlier page's trip and flight both open, and nonsense in place of one spares the other" {
  (journal, flights, trip_place, meter, flight_place) = each(
    (
      journal_text,
      flights_text,
      "2, 30 points",
      "You subtract about 105% of a belt",
      "3, 200 points",
    ),
    (
      journal_text,
      Text("nonsense"),
      "2, 30 points",
      "You subtract about 105% of a belt",
      "1, 0 points",
    ),
    (
      Text("nonsense"),
      flights_text,
      "1, 0 points",
      "3 more races to measure your eye",
      "3, 200 points",
    ),
  )

  tab = open_page(
    saved_texts: [("journal", journal), ("flights", flights)],
    screen: mouse_screen(1366, 768),
    wants_less_motion: true,
  )

  expect whereabouts(tab) == trip_place and tab.texts(css(".meter h2")) == [meter]
  tab.click("Today’s flight")
  expect whereabouts(tab) == "Flight of 2027-01-09, {flight_place}"
}
