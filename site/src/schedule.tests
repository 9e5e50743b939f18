import codec
import sha256
import ./helpers/hints { hints_in }
import ./helpers/samples { day, races_on, ranked, sample_runners }

fn dates_from(first: Date, count: Int) -> List<Date> {
  List.filled_by(count, days => first.plus_days(days) else never)
}

// The 200 flights up to 2027-01-15, or the 200 after it, which are set another way.
fn dates_of_200_flights(are_later: Bool) -> List<Date> {
  dates_from(day(if are_later { "2027-01-16" } else { "2026-06-30" }), 200)
}

// Each race's share and drift, and then each child's own velocity, belt and starting place.
fn spell_out(date: Date) -> List<Text> {
  List.filled_by(8, index => {
    setting = scheduled_race(date, index)
    runners = setting.race.runners.map(
      runner => "{runner.child.name} {runner.own_velocity()} {runner.belt} {runner.start}"
    )

    "{setting.trap_for else never}% {setting.race.drift}: {runners.join(", ")}"
  })
}

fn fingerprint(dates: [Date]) -> Text {
  codec.hex(sha256.sha256(dates.flat_map(spell_out).join("\n")))
}

// If this fails, mend the code and not the test: people have flown these races.
test "a date's races are the same in every version of the page" {
  set_time_limit(120s)
  expect spell_out(day("2027-01-09")) == [
    "30% -1: gita -4 -4 51, ada -5 -5 51, cleo -8 3 71, bisi 9 -3 41",
    "0% -3: bisi 3 5 27, dita 6 1 46, ada 4 -1 26, emi -5 3 48",
    "15% -2: gita 7 -1 34, hope 6 4 64, bisi -3 3 72, ada 8 1 49",
    "70% 2: fern -5 3 31, gita 4 -4 55, dita 6 5 66, hope 7 1 40",
    "60% 2: hope 5 -4 68, cleo 9 -1 62, emi -3 -5 68, fern 8 4 43",
    "150% -2: bisi -6 5 41, cleo 3 -4 72, gita -4 -5 44, hope 9 2 60",
    "45% -3: fern -5 4 33, cleo 6 1 49, gita 3 -2 39, ada 4 5 39",
    "130% 3: cleo -5 2 43, emi 6 5 71, gita 7 -5 51, hope 8 4 35",
  ]

  expect spell_out(day("2027-01-16")) == [
    "70% 1: dita -9 2 36, emi -4 -2 32, bisi 5 -5 35, hope -8 -4 67",
    "15% 1: bisi -6 -1 33, emi -3 -5 28, dita -4 2 27, cleo 5 -4 51",
    "150% -1: ada -4 -3 51, hope 7 4 60, cleo -3 1 39, emi -5 2 47",
    "130% -3: bisi -5 1 43, dita 4 -4 57, cleo 3 2 29, fern 6 4 71",
    "30% 2: hope 7 -2 69, cleo -8 -1 53, fern -6 -4 62, gita -4 4 48",
    "45% 1: gita -9 3 40, fern -7 -3 64, hope -5 2 40, bisi 4 5 46",
    "0% -1: gita -5 4 69, ada 9 -5 64, cleo -3 -2 26, bisi 4 1 32",
    "60% -1: ada 6 -3 34, fern -7 2 61, cleo -9 -2 41, emi -8 -5 56",
  ]

  expect fingerprint(dates_of_200_flights(false))
    == "50efb92fa37878c84e74e8579040c3a92e9970bae610631956cb21ba071ad37f"
  expect fingerprint(dates_of_200_flights(true))
    == "eb13a5843e5a7db99bc9c4e82e00020acdc1b693526c95ee20f119856c51f12b"
}

// A steady eye, from the README's words. Of two children who seem equal, it takes the faster.
fn seeming(race: Race, lane: Lane, percent: Int, by_floor: Bool) -> Int {
  runner = race.runners[lane]
  belt = runner.belt - (if by_floor { 0 } else { race.drift })
  100 * runner.speed + (100 - percent) * runner.heading.sign * belt
}

fn steady_ranking(race: Race, percent: Int, by_floor: Bool) -> Ranking {
  ranked(
    lanes.sorted_by(lane => (-seeming(race, lane, percent, by_floor), -race.runners[lane].speed))
  )
}

fn faces_arrows(runner: Runner) -> Bool { (runner.heading == :forward) == (runner.belt > 0) }

test "any date's flight has one trap for each share, and two children face each way" (date: Date) {
  var shares = List<Share>()
  for index in 0..8 {
    setting = scheduled_race(date, index)
    (race, share) = (setting.race, setting.trap_for else never)
    shares.push(share)
    better = if share < 100 { share + 25 } else { share - 25 }
    for by_floor in [false, true] {
      expect not steady_ranking(race, share, by_floor).has_winner(race)
      expect steady_ranking(race, better, by_floor).has_winner(race)
    }

    expect race.runners.count(faces_arrows) == 2
    expect 1 <= race.runners.count(runner => runner.heading == :forward) <= 3
    expect race.runners.all(runner => (runner.floor_velocity() - race.drift).abs() <= 13)
  }

  expect shares.sorted() == [0, 15, 30, 45, 60, 70, 130, 150]
}

test "no race comes twice in 200 flights, and each share turns up at each place in the order" {
  set_time_limit(120s)
  dates = dates_of_200_flights(each(false, true))
  expect Set.of(dates.flat_map(spell_out)).size == 1600
  for index in 0..8 {
    expect Set.of(dates.map(date => shares_on(date)[index])).size == 8
  }
}

test "over 200 flights, a better eye scores more" {
  set_time_limit(120s)
  races = dates_of_200_flights(each(false, true)).flat_map(races_on)
  for by_floor in [false, true] {
    for flight in races.chunks(8) {
      expect flight.sum(race => steady_ranking(race, 100, by_floor).points(race)) == 800
      expect flight.count(race => steady_ranking(race, 0, by_floor).has_winner(race)) <= 2
    }

    totals = [20, 50, 75, 100].map(
      percent => races.sum(race => steady_ranking(race, percent, by_floor).points(race))
    )

    for step in 1..4 { expect totals[step] - totals[step - 1] >= 80 * 200 }
  }
}

test "over 200 flights, nothing that shows at a glance gives the winner away" {
  set_time_limit(120s)
  races = dates_of_200_flights(each(false, true)).flat_map(races_on)
  expect 720 <= races.count(race => not faces_arrows(race.runners[race.winner()])) <= 880
  expect hints_in(races) == []

  // A child faces with or against her own arrows, and with or against the player's. Whichever of
  // those four kinds a player favors, in whatever order, they name about one winner in four.
  for code in 0..256 {
    favor = List.filled_by(4, kind => (code >> (2 * kind)) & 3)
    wins = races.count(
      race => race.winner() == lanes.max_by(lane => {
        runner = race.runners[lane]
        faces_drift = runner.heading.sign * race.drift > 0
        favor[(if faces_arrows(runner) { 2 } else { 0 }) + (if faces_drift { 1 } else { 0 })]
      })
    )

    expect wins <= 1600 * 28 / 100
  }
}

test "over the 200 flights from 2027-01-16, the slowest belt names at most 32% of the winners" {
  races = dates_of_200_flights(true).flat_map(races_on)
  wins = races.count(race => race.winner() == lanes.min_by(lane => race.runners[lane].belt.abs()))
  expect wins <= 512
}

test "from 2027-01-16, the winner of a trap for 130% or 150% faces the way of her arrows" {
  set_time_limit(120s)
  for date in dates_of_200_flights(true) {
    for index, share in shares_on(date) {
      if share < 100 { continue }
      race = scheduled_race(date, index).race
      expect faces_arrows(race.runners[race.winner()])
    }
  }
}

table Group      | size: Int {
  all_four       | 4
  with_arrows    | 2
  against_arrows | 2
}

// Puts a group's belts in order, slowest first, and names the child at one place.
data Guess { group: Group, by_floor: Bool, place: Int }

fn belt_guesses() -> List<Guess> {
  [true, false].flat_map(
    by_floor => Group.all.flat_map(group => List.filled_by(group.size, place => Guess {
      group,
      by_floor,
      place,
    }))
  )
}

// A tie is shared equally, so this counts in twelfths of a winner.
fn Guess.twelfths(self, race: Race) -> Int {
  members = lanes.filter(
    lane => @group == :all_four or faces_arrows(race.runners[lane]) == (@group == :with_arrows)
  )

  belts = race.runners.map(runner => (runner.belt - (if @by_floor { 0 } else { race.drift })).abs())
  named_belt = members.map(lane => belts[lane]).sorted()[@place]
  named = members.filter(lane => belts[lane] == named_belt)
  if named.has(race.winner()) { 12 / named.size } else { 0 }
}

// The guesses that name over 32% of the winners, each with its percentage.
fn telling_guesses(dates: [Date]) -> List<(Guess, Int)> {
  races = dates.flat_map(races_on)
  belt_guesses().filter_map(guess => {
    (named, all) = (races.sum(race => guess.twelfths(race)), 12 * races.size)
    if 100 * named > 32 * all { some((guess, (100 * named + all / 2) / all)) } else { none }
  })
}

test "a guess that names tied belts gets an equal share of the winner" {
  var runners = sample_runners()
  for lane, belt in [1, -1, 3, -5] { runners[lane].belt = belt }
  runners[0].speed = 9
  race = Race.of(runners, -2) else never
  expect belt_guesses().map(guess => guess.twelfths(race))
    == [6, 6, 0, 0, 12, 0, 0, 0, 0, 6, 6, 0, 6, 6, 0, 0]
}

test "over the 200 flights from 2027-01-16, no guess by the belts' speeds names over 32% of winners" {
  set_time_limit(120s)
  expect telling_guesses(dates_of_200_flights(true)) == []
}

type Decades = Int where 0 <= it <= 9

// Over much fewer than 500 flights, luck alone would now and then take a guess past 32%.
test "no guess by the belts' speeds names over 32% of winners in any later run of flights" (
  decades_later: Decades,
) {
  set_time_limit(120s)
  first = day("2027-01-16").plus_days(3652 * decades_later) else never
  expect telling_guesses(dates_from(first, 500)) == []
}
