// Who could go next in a relay, who can't and why, and whom the app suggests.
import server/backend { User }
import ./access
import ./kinship
import ./matching
import ./planner
import ./relays { Player }
import ./state { State }

// The player knows the language `known`, which shares `ancestor` with the passage's. Any two of
// those three may be the same.
pub data Conflict { known: Text, ancestor: Text }

// A waiting player can take the next passage unless they have a conflict.
pub data Candidate { player: Player, conflict: Conflict? }

pub data Lineup {
  // The author of the passage that's to be handed on next, who may still be writing it.
  latest: Player,
  suggested_id: Text?,       // This is none if no eligible player remains.
  planned: List<Candidate>,  // These are in the order that would reach the most of them.
  left_out: List<Candidate>,
  may_hand_on: Bool,  // The passage is locked, nobody holds it, and the user may choose who does.

  // For a text that's being held, if the catalog has changed since it was handed over.
  holder_conflict: Conflict?,
}

// Returns none if the relay has ended.
export query next(user: User, db: State, relay_id: Text) -> Lineup? {
  relay = access.relay(db, user, relay_id)
  if relay.ended_at is not none { return none }
  (latest_id, turn) = db.latest_turn(relay_id) else panic("the opening is only dropped at the end")
  candidates = db.queue_of(relay_id).map(((id, entrant)) => Candidate {
    player: relays.player(user, db, id, entrant.language_id),
    conflict: conflict(db, id, turn.language_id),
  })

  planned = plan(db, candidates)
  Lineup {
    latest: relays.player(user, db, latest_id, turn.language_id),
    suggested_id: matching.suggestion(db, relay_id, turn.language_id, planned.first()?.player.id),
    planned,
    left_out: candidates.filter(candidate => not planned.has(candidate)),
    may_hand_on: turn.status == :passed and access.acts_for(user, relay, latest_id),
    holder_conflict: holder_conflict(db, relay_id, latest_id, turn),
  }
}

fn conflict(db: State, player_id: Str, language_id: Str) -> Conflict? {
  clash = try matching.clash(db, player_id, language_id)
  Conflict {
    known: db.language_name(clash.known_id),
    ancestor: db.language_name(clash.ancestor_id),
  }
}

fn holder_conflict(db: State, relay_id: Str, player_id: Str, turn: state.Turn) -> Conflict? {
  if turn.status != :writing { return none }
  source = try db.turns.get((relay_id, try turn.source_id))
  conflict(db, player_id, source.language_id)
}

// The plan compares every two players, so it finds each one's families just once.
fn plan(db: State, candidates: [Candidate]) -> List<Candidate> {
  writes_in = candidates.map(it => kinship.family(db.languages, it.player.language_id))
  knows = candidates.map(it => families_known(db, it.player.id))
  order = planner.longest_order(
    candidates.size,
    first => candidates[first].conflict is none,
    (from, to) => not knows[to].has(writes_in[from]),
  )

  order.map(position => candidates[position])
}

fn families_known(db: State, player_id: Str) -> Set<Text> {
  Set.of(db.known.all().under(player_id).keys().map(key => kinship.family(db.languages, key.1)))
}
