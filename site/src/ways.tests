// Players who never watch anyone move, and rank the children by the arrows alone.
import random
import ./estimate { estimate }
import ./race { Lane, Race, Runner, lanes }
import ./round { Round, total_points }
import ./samples { ranked }
import ./setter { set_race }

// `by_places` ranks the four places of `from_most_hindered` in a fixed order, counting from 1.
// `against_first` takes the first child who faces against her arrows, then all who face their way,
// and then the rest.
type Way = by_places(List<Int>) | against_first

fn help_in(race: Race, lane: Lane) -> Int {
  runner = race.runners[lane]
  if runner.heading == :forward { runner.belt } else { -runner.belt }
}

fn from_most_hindered(race: Race) -> List<Lane> {
  lanes.sorted_by(lane => (help_in(race, lane), lane))
}

fn Way.picks(self, race: Race) -> List<Lane> {
  match self {
    :by_places(places) => places.map(place => from_most_hindered(race)[place - 1])
    :against_first => {
      against = lanes.filter(lane => help_in(race, lane) < 0)
      first = min(1, against.size)
      against[..first] + lanes.filter(lane => help_in(race, lane) > 0) + against[first..]
    }
  }
}

test "each way ranks a race in which two belts help alike, with the upper lane first" {
  race = Race.of(
    [
      Runner { child: :ada, speed: 3, heading: :forward, belt: 4 },
      Runner { child: :bisi, speed: 4, heading: :forward, belt: -5 },
      Runner { child: :cleo, speed: 5, heading: :backward, belt: 1 },
      Runner { child: :dita, speed: 6, heading: :backward, belt: -4 },
    ],
    2,
  ) else never
  expect from_most_hindered(race) == [1, 2, 0, 3]
  expect Way.by_places([1, 4, 3, 2]).picks(race) == [1, 3, 0, 2]
  expect Way.against_first.picks(race) == [1, 0, 3, 2]
}

// What 100 new players average in a trip, over their first four.
fn points_per_trip(way: Way) -> F64 {
  var rng = random.new(1), points = 0
  for _ in 0..100 {
    var rounds = List<Round>()
    for _ in 0..4 * 8 {
      race = set_race(estimate(rounds), edit rng).race
      rounds.push(Round { race, ranking: ranked(way.picks(race)) })
    }

    points += total_points(rounds)
  }

  F64(points) / 400.0
}

test "new players who keep to one way of reading the arrows average at most 350 points a trip" {
  set_time_limit(120s)
  expect points_per_trip(each(Way.against_first, Way.by_places([1, 4, 3, 2]))) <= 350.0
}
