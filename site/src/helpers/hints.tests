// Looks through many races for something that the player can see at a glance, and that goes with
// how fast a child runs.
import random
import ../deal { deal }
import ../race { Lane, Race, lanes }

pub type Cue = lane | looks | heading | start | head_start | order_in_view

fn read_cue(cue: Cue, race: Race, lane: Lane) -> Int {
  runner = race.runners[lane]
  match cue {
    :lane => lane
    :looks => Int(runner.child)
    :heading => runner.heading.sign
    :start => runner.start / 10
    :head_start => (50 + runner.heading.sign * (runner.start - 50)) / 10
    :order_in_view => race.runners.count(other => other.start < runner.start)
  }
}

// The cues that say something about a child's speed, or about her place at the finish.
pub fn hints_in(races: [Race]) -> List<Cue> {
  Cue.all.filter(cue => {
    var with_speed = List<(Int, Int)>(), with_place = List<(Int, Int)>()
    for race in races {
      for lane in lanes {
        (seen, speed) = (read_cue(cue, race, lane), race.runners[lane].speed)
        with_speed.push((seen, speed))
        with_place.push((seen, race.runners.count(other => other.speed > speed)))
      }
    }

    are_related(with_speed) or are_related(with_place)
  })
}

// Pearson's chi-squared test. For unrelated numbers, the sum comes to about `freedom`.
fn are_related(pairs: [(Int, Int)]) -> Bool {
  var rows = Map<Int, F64>(), columns = Map<Int, F64>(), cells = Map<(Int, Int), F64>()
  for pair in pairs {
    rows.get_or_insert(pair.0, 0.0) += 1.0
    columns.get_or_insert(pair.1, 0.0) += 1.0
    cells.get_or_insert(pair, 0.0) += 1.0
  }

  var sum = 0.0
  for row, in_row in rows {
    for column, in_column in columns {
      expected = in_row * in_column / F64(pairs.size)
      excess = (cells.get((row, column)) else 0.0) - expected
      sum += excess * excess / expected
    }
  }

  freedom = (rows.size - 1) * (columns.size - 1)
  sum > F64(2 * freedom + 20)
}

test "a hint is found even if only one race in four has it" {
  var rng = random.new(1), races = List<Race>()
  for index in 0..400 {
    race = deal(edit rng)
    var runners = copy race.runners
    if index % 4 == 0 { runners[race.winner()].start = 75 }
    races.push(Race.of(runners, race.drift) else never)
  }

  expect hints_in(races).has(:start)
}
