// A model of a player who subtracts only part of each belt's motion, or too much of it.
import ./race { Lane, Race, lane_count, lanes }

// A percentage of a belt's motion. At 0 the belts fool the player completely, and at 100 not at
// all.
pub type Share = Int where 0 <= it <= 150

// Some people judge motion against the edges of the view, so their own drift counts as part of each
// belt. Others judge it against the floor, which takes their drift out.
pub type Anchor = view | floor

pub data Eye { share: Share, anchor: Anchor }

// How fast a child seems to run in the direction that she's facing, in hundredths.
pub fn Eye.impression(self, race: Race, lane: Lane) -> Int {
  // Each point of the share takes a hundredth of her belt's motion off what's seen of hers.
  spec runner = race.runners[lane]
  spec seen = if @anchor == :view { race.seen_velocity(lane) } else { runner.floor_velocity() }
  spec viewer = if @anchor == :view { race.drift } else { 0 }
  claim result == runner.heading.sign * (100 * seen - @share * (runner.belt - viewer))

  belt = race.runners[lane].belt - (if @anchor == :view { race.drift } else { 0 })
  100 * race.runners[lane].speed + (100 - @share) * race.runners[lane].heading.sign * belt
}

// The lanes as this eye would rank them. Of two children who seem equal, the faster comes first.
// If their lanes settled it, the setter would favor races that have the winner in certain lanes.
pub fn Eye.order(self, race: Race) -> List<Lane> {
  spec seeming = result.map(lane => @impression(race, lane))
  claim is_permutation(result, lanes)
  claim every place in 1..lane_count { seeming[place - 1] >= seeming[place] }
  claim every place in 1..lane_count {
    if seeming[place - 1] == seeming[place] {
      race.runners[result[place - 1]].speed > race.runners[result[place]].speed
    }
  }

  lanes.sorted_by(lane => (-@impression(race, lane), -race.runners[lane].speed))
}

// Whether some other child seems strictly faster than the real winner.
pub fn Eye.is_fooled_by(self, race: Race) -> Bool {
  claim if @share == 100 { not result }

  // The child whom a fooled eye puts first is the decoy that the result's panel names.
  spec favorite = @order(race)[0]
  claim result == (favorite != race.winner())
  claim if result {
    @impression(race, favorite) > @impression(race, race.winner())
  }

  winning_impression = @impression(race, race.winner())
  lanes.any(lane => @impression(race, lane) > winning_impression)
}
