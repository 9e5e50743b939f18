// Which flights a link can open.
import time { Date }

const days_kept_open = 28

pub table Refusal | message: Str {
  left            | "That flight has left."
  not_yet         | "That flight isn’t boarding yet."
  no_such         | "There’s no such flight."
}

// Tomorrow's flight is open, since it's already today for a friend who lives farther east.
pub fn check_in(text: Str, today: Date) -> Date {
  claim if Date.parse(text) is some(date) {
    if date.day_number() < today.day_number() - 28 {
      fails Refusal.left
    } else if date.day_number() > today.day_number() + 1 {
      fails Refusal.not_yet
    } else {
      succeeds and result == date
    }
  } else {
    fails Refusal.no_such
  }

  date = Date.parse(text) else fail Refusal.no_such
  days_ahead = date.day_number() - today.day_number()
  if days_ahead < -days_kept_open { fail Refusal.left }
  if days_ahead > 1 { fail Refusal.not_yet }
  date
}
