// Races that several tests share, with their answers worked out by hand.
import ./race { Lane, Race, Runner }
import ./ranking { Ranking }

// The player drifts at +2.
//
//     Lane  Child  Own  Belt  Floor  Seen  Place
//     0     Ada     +5    +4     +9    +7    3rd
//     1     Bisi    +8    -5     +3    +1    1st
//     2     Cleo    -7    +1     -6    -8    2nd
//     3     Dita    -3    -4     -7    -9    4th
pub fn sample_runners() -> List<Runner> {
  [
    Runner { child: :ada, speed: 5, heading: :forward, belt: 4, start: 20 },
    Runner { child: :bisi, speed: 8, heading: :forward, belt: -5, start: 40 },
    Runner { child: :cleo, speed: 7, heading: :backward, belt: 1, start: 60 },
    Runner { child: :dita, speed: 3, heading: :backward, belt: -4, start: 80 },
  ]
}

pub fn sample_race() -> Race {
  Race.of(sample_runners(), 2) else panic("the sample breaks a rule")
}

pub fn ranked(picks: [Lane]) -> Ranking { Ranking.of(picks) else panic("a lane is repeated") }
