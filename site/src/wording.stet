// How numbers and results are put into words.
import ./eye { Eye, Share }
import ./race { Race, Runner }
import ./ranking { Ranking }

// The first place is 0.
pub table ordinal(place: Int) -> Str {
  0    => "1st"
  1    => "2nd"
  2    => "3rd"
  else => "4th"
}

pub fn with_arrow(velocity: Int) -> Text {
  if velocity > 0 { return "{velocity}→" }
  if velocity < 0 { "←{-velocity}" } else { "0" }
}

pub fn share_in_words(figure: Share?) -> Text {
  if figure is some(share) { "{share}%" } else { "–" }
}

pub fn headline(race: Race, ranking: Ranking) -> Text {
  winner = race.runners[race.winner()].child.title
  if ranking.picks == race.finishing_order() { return "{winner} wins. Perfect order!" }
  if ranking.has_winner(race) { "{winner} wins. You spotted her!" } else { "It was {winner}!" }
}

// Says what the belts did for the winner, and for the player's pick if that was someone else.
pub fn story(race: Race, ranking: Ranking) -> Text {
  winner = race.runners[race.winner()]
  picked = race.runners[ranking.picks[0]]
  opening = "{winner.child.title} ran at {winner.speed}, {help_from_belt(winner)}."
  if picked == winner { return opening }
  "{opening} Your pick, {picked.child.title}, ran at {picked.speed}, {help_from_belt(picked)}."
}

fn help_from_belt(runner: Runner) -> Text {
  help = runner.help()
  if help > 0 { "helped by a belt of {help}" } else { "against a belt of {-help}" }
}

pub fn trap_note(race: Race, ranking: Ranking, share: Share) -> Text {
  decoy = race.runners[Eye { share, anchor: :view }.order(race)[0]].child.title
  winner = race.runners[race.winner()].child.title
  opening = if ranking.has_winner(race) { "You beat a trap." } else { "That was a trap." }
  "{opening} To an eye that subtracts {share}% of a belt, {decoy} seems faster than {winner}."
}
