// Chooses the next race from what's known about the player.
import random { Rng }
import ./deal { HelpPlace, deal }
import ./estimate { Estimate, shares }
import ./eye { Anchor, Eye, Share }
import ./race { Lane, Race }

// If every race were a trap, the player could win by distrusting whoever looks fastest. Three
// winners in four allow a trap, so this makes 65% of all races.
const trap_chance = 0.87

// Subtracting this much more, or less, is enough to get out of a trap.
const way_out = 25

const trap_tries = 20
const trap_candidates = 100
const measuring_candidates = 40

// A trap is set for an eye that subtracts a certain share.
pub type Setting { pub readonly race: Race, pub readonly trap_for: Share? = none }
  // A trap fools that eye, and spares one that's 25 points nearer to exact.
  claim if @trap_for is some(share) {
    every anchor: Anchor {
      Eye { share, anchor }.is_fooled_by(@race)
        and not Eye { share: share + (100 - share).clamp(-25, 25), anchor }.is_fooled_by(@race)
    }
  }

// Returns none if the race isn't a trap for that share.
pub fn Setting.trap(race: Race, share: Share) -> Setting? {
  claim if result is some(setting) { setting.race == race and setting.trap_for == share }

  if is_trap(race, share) { Setting { race, trap_for: share } } else { none }
}

// Traps are searched for, and each candidate is checked. If none passes, the race isn't a trap.
pub fn set_race(found: Estimate, edit rng: Rng) -> Setting {
  claim if result.trap_for is some(share) { found.is_known() and share == weak_share(found) }

  if found.round_count == 0 { return Setting { race: opening_race(edit rng) } }

  // The order is drawn first, or a search would favor a winner whose belt hinders her.
  var order: List<HelpPlace> = HelpPlace.all
  rng.shuffle(edit order)
  share = weak_share(found)
  if found.is_known() and can_be_missed(order[0], share) and rng.chance(trap_chance) {
    if search_for_trap(order, share, found, edit rng) is some(trap) { return trap }
  }

  ordinary = deal_many(measuring_candidates, order, edit rng).map(race => Setting { race })
  most_telling(ordinary, found) else panic("none was dealt")
}

// An eye that subtracts too little can't miss the most helped winner, nor one that subtracts too
// much the most hindered.
fn can_be_missed(winner: HelpPlace, share: Share) -> Bool {
  winner != if share < 100 { HelpPlace.most_helped } else { :most_hindered }
}

// Some orders have no trap for a share. Then the losers' places are drawn again, but never the
// winner's.
fn search_for_trap(
  take order: List<HelpPlace>,
  share: Share,
  found: Estimate,
  edit rng: Rng,
) -> Setting? {
  claim if result is some(trap) { trap.trap_for == share }

  for _ in 0..trap_tries {
    traps =
      deal_many(trap_candidates, order, edit rng).filter_map(race => Setting.trap(race, share))
    if most_telling(traps, found) is some(trap) { return trap }
    rng.shuffle(edit order[1..])
  }

  none
}

// Speeds are whole numbers, so hardly any race fools an eye that's within 20 points of perfect. A
// player who is that good gets the finest traps that there are, on the side that they lean to.
fn weak_share(found: Estimate) -> Share {
  claim if 80 < found.share < 120 { result is 80 | 120 } else { result == found.share }
  claim (result > 100) == (found.share > 100)

  if found.share <= 100 { min(found.share, 80) } else { max(found.share, 120) }
}

// Flights are chosen by this too, so a change here, to `way_out` or to the model in eye.stet
// changes races that people have flown. To change only a trip's traps, add to `search_for_trap`.
fn is_trap(race: Race, share: Share) -> Bool {
  better = if share < 100 { min(share + way_out, 100) } else { max(share - way_out, 100) }
  fools(race, share) and spares(race, better)
}

fn fools(race: Race, share: Share) -> Bool {
  Eye { share, anchor: :view }.is_fooled_by(race)
    and Eye { share, anchor: :floor }.is_fooled_by(race)
}

fn spares(race: Race, share: Share) -> Bool {
  not Eye { share, anchor: :view }.is_fooled_by(race)
    and not Eye { share, anchor: :floor }.is_fooled_by(race)
}

// The first race shows what the game is about. The child who crosses the view fastest isn't the
// winner, but the winner leads by enough that it takes little to see that.
fn opening_race(edit rng: Rng) -> Race {
  loop {
    race = deal(edit rng)
    [first, second, ..] = race.finishing_order().map(lane => race.runners[lane].speed) else never
    if first - second >= 2 and fools(race, 0) and spares(race, 40) { return race }
  }
}

fn deal_many(count: Size, order: [HelpPlace], edit rng: Rng) -> List<Race> {
  var races = List<Race>()
  for _ in 0..count { races.push(deal(edit rng, finishing: order)) }
  races
}

fn most_telling(settings: [Setting], found: Estimate) -> Setting? {
  claim if result is some(setting) { settings.has(setting) }

  settings.max_by(setting => information(setting.race, found))
}

// How much the player's answer is likely to reveal. That's greatest when the shares that are still
// plausible would each rank the children differently, so this is the entropy of their rankings.
fn information(race: Race, found: Estimate) -> F64 {
  var chances = Map<List<Lane>, F64>()
  for index, share in shares {
    chances.get_or_insert(Eye { share, anchor: :view }.order(race), 0.0) += found.chances[index]
  }

  var entropy = 0.0
  for _, chance in chances {
    if chance > 0.0 { entropy -= chance * chance.log2() }
  }

  entropy
}
