// A race that has been answered.
import json { Json }
import ./race { Race }
import ./ranking { Ranking }

pub data Round { race: Race, ranking: Ranking } where ranking.is_complete()
pub Round is Json

pub fn Round.points(self) -> Int { @ranking.points(@race) }

pub fn Round.has_winner(self) -> Bool { @ranking.has_winner(@race) }

pub fn total_points(rounds: [Round]) -> Int { rounds.sum(round => round.points()) }

pub fn winners_spotted(rounds: [Round]) -> Int { rounds.count(round => round.has_winner()) }
