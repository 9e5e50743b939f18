// Players who never watch anyone move, and rank the children by the arrows alone.
import random
import ./estimate { estimate }
import ./helpers/samples { Player, ranked }
import ./race { Lane, Race, Runner, lanes }
import ./round { Round, total_points }
import ./setter { set_race }

// `by_places` ranks the four places of `from_most_hindered` in a fixed order, counting from 1.
// `against_first` takes the first child who faces against her arrows, then all who face their way,
// and then the rest.
type Way = by_places(List<Int>) | against_first

fn help_in(race: Race, lane: Lane) -> Int {
  runner = race.runners[lane]
  if runner.heading == :forward { runner.belt } else { -runner.belt }
}

fn from_most_hindered(race: Race) -> List<Lane> {
  lanes.sorted_by(lane => (help_in(race, lane), lane))
}

fn Way.picks(self, race: Race) -> List<Lane> {
  match self {
    :by_places(places) => places.map(place => from_most_hindered(race)[place - 1])
    :against_first => {
      against = lanes.filter(lane => help_in(race, lane) < 0)
      first = min(1, against.size)
      against[..first] + lanes.filter(lane => help_in(race, lane) > 0) + against[first..]
    }
  }
}

test "each way ranks a race in which two belts help alike, with the upper lane first" {
  race = Race.of(
    [
      Runner { child: :ada, speed: 3, heading: :forward, belt: 4 },
      Runner { child: :bisi, speed: 4, heading: :forward, belt: -5 },
      Runner { child: :cleo, speed: 5, heading: :backward, belt: 1 },
      Runner { child: :dita, speed: 6, heading: :backward, belt: -4 },
    ],
    2,
  ) else never
  expect from_most_hindered(race) == [1, 2, 0, 3]
  expect Way.by_places([1, 4, 3, 2]).picks(race) == [1, 3, 0, 2]
  expect Way.against_first.picks(race) == [1, 0, 3, 2]
}

// What 100 new players average in a trip, over their first four.
fn points_per_trip(way: Way) -> F64 {
  var rng = random.new(1), points = 0
  for _ in 0..100 {
    var rounds = List<Round>()
    for _ in 0..4 * 8 {
      race = set_race(estimate(rounds), edit rng).race
      rounds.push(Round { race, ranking: ranked(way.picks(race)) })
    }

    points += total_points(rounds)
  }

  F64(points) / 400.0
}

fn all_ways() -> List<Way> {
  var orders: List<List<Int>> = [[]]
  for _ in lanes {
    orders = orders.flat_map(
      order => [1, 2, 3, 4].filter(place => not order.has(place)).map(place => order + [place])
    )
  }

  [Way.against_first] + orders.map(order => Way.by_places(order))
}

test "new players who keep to any of the 25 ways average at most 350 points a trip" {
  set_time_limit(120s)
  expect Set.of(all_ways()).size == 25
  expect points_per_trip(all_ways()[each(0..25)]) <= 350.0
}

test "whatever the meter says, each place by the belts' help has about a quarter of the winners" {
  set_time_limit(120s)
  (percent, count) =
    each((50, 1), (50, 2), (0, 16), (40, 4), (40, 16), (75, 16), (95, 16), (115, 16), (150, 16))
  found = estimate(Player { percent }.play_many(count, 1))
  var rng = random.new(1), wins = [0; 4]
  for _ in 0..1000 {
    race = set_race(found, edit rng).race
    wins[from_most_hindered(race).find(race.winner()) else never] += 1
  }

  expect wins.filter(won => not (200 <= won <= 300)) == []
}
