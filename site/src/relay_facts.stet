// Facts about a relay and its players that several screens need.
import ../../src/lineup { Candidate, Lineup }
import ../../src/relays { Player, Progress, ShownTurn }

// Returns the turn of whoever holds the text.
pub fn holder(relay: Progress) -> ShownTurn? {
  relay.turns.first_where(turn => turn.status is :writing)
}

pub fn passage_count(relay: Progress) -> Int { relay.turns.count(turn => turn.status is :passed) }

pub fn suggested(upcoming: Lineup) -> Player? {
  candidates(upcoming).first_where(it => it.player.id == upcoming.suggested_id)?.player
}

pub fn candidates(upcoming: Lineup) -> List<Candidate> { upcoming.planned + upcoming.left_out }

pub fn can_go_next(candidate: Candidate) -> Bool {
  candidate.conflict is none and candidate.away is none
}
