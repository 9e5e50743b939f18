// The strip that shows how far along a trip or a flight the player is.
import ./journey { Journey }
import ./ranking { full_points }
import ./round { Round, total_points }

pub table Outcome | label: Str       | mark: Str {
  perfect         | "perfect order"  | "★"
  spotted         | "winner spotted" | "✓"
  missed          | "winner missed"  | "✗"
}

pub fn outcome_of(round: Round) -> Outcome {
  if round.points() == full_points { return :perfect }
  if round.has_winner() { :spotted } else { :missed }
}

pub fn marks_of(rounds: [Round]) -> Text { rounds.map(round => outcome_of(round).mark).join("") }

pub view Progress(journey: Journey, is_in_race: Bool, ...div) {
  rounds = journey.rounds

  <div class="progress" ...>
    <ol aria-label={journey.kind.races_label}>
      for index in 0..journey.kind.length {
        if rounds.get(index) is some(round) {
          outcome = outcome_of(round)
          <li class={outcome.name} aria-label="Race {index + 1}: {outcome.label}">
            {outcome.mark}
          </li>
        } else if is_in_race and index == rounds.size {
          <li aria-current="step">"{index + 1}"</li>
        } else {
          <li>"{index + 1}"</li>
        }
      }
    </ol>
    <p class="score"><strong>"{total_points(rounds)}"</strong> " points"</p>
  </div>
}
