import ./helpers/samples { day }

test "a link opens a flight from 28 days ago to tomorrow" {
  today = day("2027-01-09")
  for text in ["2026-12-12", "2027-01-09", "2027-01-10"] {
    expect check_in(text, today) == day(text)
  }

  for text in ["2026-12-11", "0000-01-01"] { expect check_in(text, today) fails Refusal.left }
  for text in ["2027-01-11", "9999-12-31"] { expect check_in(text, today) fails Refusal.not_yet }
  for text in ["2027-02-30", "soon", "", "2027-1-9", "2027-01-09x"] {
    expect check_in(text, today) fails Refusal.no_such
  }
}
