// How numbers are put into words.

// The first place is 0.
pub table ordinal(place: Int) -> Str {
  0    => "1st"
  1    => "2nd"
  2    => "3rd"
  else => "4th"
}
