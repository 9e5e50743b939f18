// Keeps the game and the page's address in step. A flight's address names its date.
import browser
import locale
import router
import time { Date }
import ./departures { check_in }
import ./game

pub fn link_to(date: Date) -> Text { "{window.origin}{window.location.pathname}?flight={date}" }

pub fn fly_today() {
  date = today()
  if game.journey.date == date { return }

  // The address may be this one already, if its link was opened too soon.
  game.resume(date)
  if game.journey.date == date { router.push("?flight={date}") }
}

pub fn leave_flight() { router.push("/") }

// A link is checked only on arrival, so a flight carries on past midnight.
task follow_address {
  restart on router.query("flight")

  date = linked_date()
  if date != game.journey.date { game.resume(date) }
}

fn linked_date() -> Date? {
  check_in(try router.query("flight"), today()) catch refusal {
    game.warn(refusal.message)
    return none
  }
}

fn today() -> Date {
  locale.local_date(Clock.now()) else panic("a device knows its own zone")
}
