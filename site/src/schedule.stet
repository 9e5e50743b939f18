// The races of each date's flight. Friends compare their scores, so a date's races must never
// change: schedule.tests pins them. Of `random`, this uses only the calls that Stet keeps the same
// from one release to the next. It has its own dealer, so a trip's `deal` is free to change. What
// it shares with trips isn't: `is_watchable`, `Setting.trap`, the model of an eye and the points.
import random { Rng }
import time { Date }
import ./child { Child }
import ./deal { is_watchable }
import ./eye { Anchor, Eye, Share }
import ./race { Heading, Lane, Race, Runner, Speed, lane_count, lanes }
import ./ranking { Ranking }
import ./setter { Setting }

pub const flight_length = 8

// A flight's first race is 0.
pub type RaceIndex = Int where 0 <= it < flight_length

type BeltSpeed = Int where 1 <= it <= 5

// A belt's place among the four, by its speed over the floor.
type BeltPlace = slowest | next_slowest | next_fastest | fastest

const trap_shares: List<Share> = [0, 15, 30, 45, 60, 70, 130, 150]
const cast: List<Child> = [:ada, :bisi, :cleo, :dita, :emi, :fern, :gita, :hope]
const speeds: List<Speed> = [3, 4, 5, 6, 7, 8, 9]
const candidates = 600

// Of the traps that are found, a flight takes the one that's hardest on an eye that's this good.
// Otherwise it would score almost as well as an exact one.
const good_share = 75

// Earlier flights leave the speed of the winner's belt to the search, which favors the slowest.
const first_with_belt_places = Date.parse("2027-01-16") else never

// How a race's winner stands to the belts. If she `leads_pair`, her belt is faster than that of the
// other child who faces her arrows as she does, both over the floor and across the view.
data Role { is_with_arrows: Bool, belt_place: BeltPlace? = none, leads_pair: Bool = false }

// The two lists have each side at each place once, and a flight has six traps below 100% and two
// above, so all eight roles are equally likely. An eye that subtracts too little misses a winner
// who faces her arrows only if her partner's belt is faster. So the winners who lead that pair all
// have to come from the traps above 100%.
const roles_below_100: List<Role> = [
  Role { is_with_arrows: false, belt_place: :slowest },
  Role { is_with_arrows: false, belt_place: :next_slowest },
  Role { is_with_arrows: false, belt_place: :next_fastest },
  Role { is_with_arrows: false, belt_place: :fastest },
  Role { is_with_arrows: true, belt_place: :slowest },
  Role { is_with_arrows: true, belt_place: :next_slowest },
]

const roles_above_100: List<Role> = [
  Role { is_with_arrows: true, belt_place: :next_fastest, leads_pair: true },
  Role { is_with_arrows: true, belt_place: :fastest, leads_pair: true },
]

// What a player can tell of a child at a glance, without judging a speed.
data Outline { child: Child, start: Int, heading: Heading, is_with_arrows: Bool }

spec fn faces_her_arrows(runner: Runner) -> Bool {
  (runner.heading == :forward) == (runner.belt > 0)
}

spec fn has_two_with_arrows(race: Race) -> Bool { race.runners.count(faces_her_arrows) == 2 }

pub fn scheduled_race(date: Date, index: RaceIndex) -> Setting uses nothing {
  claim result.trap_for == shares_on(date)[index]
  claim has_two_with_arrows(result.race)

  var rng = random.stream(date.day_number(), index)
  share = shares_on(date)[index]
  role = draw_role(date, share, edit rng)
  loop {
    if find_trap(share, role, edit rng) is some(setting) { return setting }
  }
}

// Each race draws afresh. If a flight used each role once, its last could be known by counting.
fn draw_role(date: Date, share: Share, edit rng: Rng) -> Role {
  if date < first_with_belt_places { return Role { is_with_arrows: rng.below(2) == 0 } }
  roles = if share < 100 { roles_below_100 } else { roles_above_100 }
  roles[rng.below(roles.size)]
}

fn shares_on(date: Date) -> List<Share> {
  claim is_permutation(result, [0, 15, 30, 45, 60, 70, 130, 150])

  var rng = random.stream(date.day_number(), flight_length), shares = trap_shares
  rng.shuffle(edit shares)
  shares
}

// The winner and all that shows at a glance are drawn first, and only the speeds are searched for.
// So the search can't favor a winner for the way that she faces, or for her belt's place if her
// role has one.
fn find_trap(share: Share, role: Role, edit rng: Rng) -> Setting? {
  claim if result is some(trap) { trap.trap_for == share and has_two_with_arrows(trap.race) }

  [winner, partner] = rng.sample(lanes, 2) else never
  var outlines = List<Outline>()
  for lane, child in rng.sample(cast, lane_count) {
    outlines.push(Outline {
      child,
      start: 25 + rng.below(51),
      heading: draw_heading(edit rng),
      is_with_arrows: (lane == winner or lane == partner) == role.is_with_arrows,
    })
  }

  drifting = draw_heading(edit rng)
  var traps = List<Setting>()
  for _ in 0..candidates {
    invariant every trap in traps { trap.trap_for == share and has_two_with_arrows(trap.race) }

    race = deal_speeds(outlines, winner, role.belt_place, drifting, edit rng) else continue
    if role.leads_pair and not has_faster_belt(race, winner, partner) { continue }
    if is_watchable(race) and Setting.trap(race, share) is some(trap) { traps.push(trap) }
  }

  traps.min_by(trap => points_for_good_eye(trap.race))
}

fn draw_heading(edit rng: Rng) -> Heading {
  if rng.below(2) == 0 { :forward } else { :backward }
}

fn deal_speeds(
  outlines: [Outline],
  winner: Lane,
  belt_place: BeltPlace?,
  drifting: Heading,
  edit rng: Rng,
) -> Race? {
  claim if result is some(race) {
    race.runners.count(faces_her_arrows) == outlines.count(outline => outline.is_with_arrows)
  }

  var own_speeds = rng.sample(speeds, lane_count), runners = List<Runner>()
  own_speeds.swap(winner, lanes.max_by(lane => own_speeds[lane]) else never)
  belt_speeds = deal_belt_speeds(winner, belt_place, edit rng)
  for lane, outline in outlines {
    belt_sign = if outline.is_with_arrows { outline.heading.sign } else { -outline.heading.sign }
    runners.push(Runner {
      child: outline.child,
      speed: own_speeds[lane],
      heading: outline.heading,
      belt: belt_sign * belt_speeds[lane],
      start: outline.start,
    })
  }

  Race.of(runners, drifting.sign * (1 + rng.below(3)))
}

fn deal_belt_speeds(winner: Lane, belt_place: BeltPlace?, edit rng: Rng) -> List<BeltSpeed> {
  var belt_speeds = List<BeltSpeed>()
  for _ in lanes { belt_speeds.push(1 + rng.below(5)) }
  place = belt_place else return belt_speeds
  belt_speeds.sort()
  winning = belt_speeds.remove(Int(place))
  rng.shuffle(edit belt_speeds)
  belt_speeds.insert(winner, winning)
  belt_speeds
}

fn has_faster_belt(race: Race, lane: Lane, other: Lane) -> Bool {
  (belt, other_belt) = (race.runners[lane].belt, race.runners[other].belt)
  belt.abs() > other_belt.abs() and (belt - race.drift).abs() > (other_belt - race.drift).abs()
}

fn points_for_good_eye(race: Race) -> Int {
  Anchor.all.sum(anchor => {
    ranking =
      Ranking.of(Eye { share: good_share, anchor }.order(race)) else panic("an order has no repeat")
    ranking.points(race)
  })
}
