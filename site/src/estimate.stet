// Estimates how much of a belt's motion the player subtracts, by Bayes' rule. Every share starts
// out equally likely, and is weighed by how well it explains the player's rankings.
import math
import ./eye { Anchor, Eye, Share }
import ./round { Round }

pub const share_step = 5
pub const shares: List<Share> = List.filled_by(150 / share_step + 1, step => step * share_step)

// Fewer rounds than this say too little, and older ones are dropped so that practice shows.
pub const least_rounds = 3
pub const most_rounds = 16

// How much a player's impression of a speed may waver, in hundredths, from a steady eye to a guess.
const wavers: List<F64> = [30.0, 60.0, 120.0, 300.0, 2000.0]

// Even a steady player sometimes taps the wrong lanes, so any of the 24 orders may turn up.
const slip_chance = 0.04
const order_count = 24.0

// `chances` has one for each of `shares`. The share is their median, and there's an 80% chance that
// the truth is from `low` to `high`.
pub data Estimate { chances: List<F64>, share: Share, low: Share, high: Share, round_count: Int }

// The first two have no figure. `undecided` has one, but its range bears out no verdict.
pub type Reading = too_early | unclear | undecided | too_little | about_right | too_much

pub fn estimate(rounds: [Round]) -> Estimate {
  recent = rounds[max(0, rounds.size - most_rounds)..]
  weights = shares.map(share => weight_of(share, recent))
  total = math.sum(weights)
  chances = weights.map(weight => weight / total)
  Estimate {
    share: quantile(chances, 0.5),
    low: quantile(chances, 0.1),
    high: quantile(chances, 0.9),
    round_count: recent.size,
    chances,
  }
}

pub fn Estimate.reading(self) -> Reading {
  claim (result == :too_early) == (@round_count < 3)

  // Nobody who may well be exact is told that they're fooled, or that they overcorrect.
  claim if @low <= 100 <= @high { result is not :too_little | :too_much }

  // A figure gets the first verdict that its whole range bears out.
  spec is_close = (@share - 100).abs() <= 10 and 100 - @low <= 20 and @high - 100 <= 20
  claim if result is not :too_early | :unclear {
    (result == :about_right) == is_close
      and (result == :too_little) == (not is_close and @high < 100)
      and (result == :too_much) == (not is_close and @high >= 100 and @low > 100)
  }

  if @round_count < least_rounds { return :too_early }
  if @high - @low > 70 { return :unclear }
  if 90 <= @share <= 110 and @low >= 80 and @high <= 120 { return :about_right }
  if @high < 100 { return :too_little }
  if @low > 100 { :too_much } else { :undecided }
}

pub fn Estimate.is_known(self) -> Bool {
  claim result == (@round_count >= 3 and @high - @low <= 70)

  @reading() is not :too_early | :unclear
}

pub fn Estimate.figure(self) -> Share? {
  claim if @is_known() { result == @share } else { result is none }

  if @is_known() { @share } else { none }
}

// The player's anchor and steadiness aren't known either, so this adds up over all of them.
fn weight_of(share: Share, rounds: [Round]) -> F64 {
  var weight = 0.0
  for anchor in Anchor.all {
    for waver in wavers {
      var chance = 1.0
      for round in rounds { chance *= chance_of(round, Eye { share, anchor }, waver) }
      weight += chance
    }
  }

  weight
}

// The chance that this eye gives the round's ranking. It fills each place from the children who are
// left, and favors those who seem faster. That's the Plackett-Luce model.
fn chance_of(round: Round, eye: Eye, waver: F64) -> F64 {
  var chance = 1.0, appeal_left = 0.0
  for lane in reverse round.ranking.picks {
    appeal = (F64(eye.impression(round.race, lane)) / waver).exp()
    appeal_left += appeal
    chance *= appeal / appeal_left
  }

  (1.0 - slip_chance) * chance + slip_chance / order_count
}

fn quantile(chances: [F64], fraction: F64) -> Share {
  var so_far = 0.0
  for index, chance in chances {
    so_far += chance
    if so_far >= fraction { return shares[index] }
  }

  panic("the chances add up to 1")
}
