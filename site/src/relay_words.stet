// Facts about a relay that several screens show.
import ../../src/relays { Progress, ShownTurn }

// Returns the turn of whoever holds the text.
pub fn holder(relay: Progress) -> ShownTurn? { relay.turns.first_where(turn => turn.status is :writing) }

pub fn passage_count(relay: Progress) -> Int { relay.turns.count(turn => turn.status is :passed) }
