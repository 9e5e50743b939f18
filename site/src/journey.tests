import ./helpers/samples { Player, day, flight_of, journal_of, races_on, sample_rounds }

test "a flight is at its first unanswered race, and stays at its last once it's over" {
  (marks, index) = each(("", 0), ("★✗", 2), ("★★★★★★★", 7), ("★★★★★★★★", 7))
  journey = Journey.flight(flight_of("2027-01-09", marks), journal_of(sample_rounds()))
  expect journey.fixed_race()?.race == races_on(day("2027-01-09"))[index]
  expect journey.is_over() == (marks.char_count() == 8)
}

test "a trip's pass has the journal's figure and best, and a flight's has neither" {
  journal = journal_of(List.filled(8, sample_rounds()[1]) + Player { percent: 140 }.play_many(8, 1))
  of_trip = Journey.trip(journal).pass()
  expect of_trip.figure is not none and of_trip.figure == journal.last_reading()
  expect of_trip.best == 560 and of_trip.rounds == journal.trip

  of_flight = Journey.flight(Player { percent: 60 }.fly(day("2027-01-09")), journal).pass()
  expect (of_flight.figure, of_flight.best) == (some(55), none)
}
