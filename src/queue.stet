// Signing up for a relay, and leaving its queue.
import calls
import server/backend { Now, User }
import server/members { Members }
import ./access
import ./planner
import ./state { Entrant, State }

const max_waiting = planner.max_players

// Someone who is already waiting changes their language, and keeps their place.
export mutation sign_up(user: User, edit db: State, now: Now, relay_id: Text, language_id: Text) {
  claim succeeds
    == ((old db).is_running(relay_id)
      and (old db).is_inventor(language_id, user.id)
      and not (old db).turns.has((relay_id, user.id))
      and ((old db).waiting.has((relay_id, user.id))
        or (old db).waiting.count_under(relay_id) < 60))
  claim if succeeds {
    db.waiting.row((relay_id, user.id))?.language_id == language_id
  }

  _ = access.running_relay(db, user, relay_id)
  access.check_inventor(db, user, language_id)
  key = (relay_id, user.id)
  if db.turns.has(key) {
    fail calls.invalid("You've already been given your turn in this relay.")
  }

  earlier = db.waiting.get(key)
  if earlier is none and db.waiting.count_under(relay_id) >= max_waiting {
    fail calls.invalid("{max_waiting} people are waiting already. Try again after the next turn.")
  }

  db.waiting.put(key, Entrant { language_id, joined_at: earlier?.joined_at else now })
}

export mutation remove(user: User, edit db: State, relay_id: Text, player_id: Text) {
  access.check_acts_for(db, user, relay_id, player_id)
  if db.turns.has((relay_id, player_id)) {
    fail calls.invalid("That turn has already begun, so it's too late to leave the queue.")
  }

  db.waiting.remove((relay_id, player_id))
}

// For a start, since an earlier release left disabled players waiting.
pub fn remove_disabled(edit db: State, accounts: Members) {
  claim every key: (Text, Text) {
    db.waiting.row(key)
      == if not db.has_ended(key.0) and state.is_disabled(accounts, key.1) {
        none
      } else {
        (old db).waiting.row(key)
      }
  }

  keys = db.waiting.all().keys()
  for done, key in keys {
    invariant identical(db.relays, (old db).relays)
    invariant every other: (Text, Text) {
      db.waiting.row(other)
        == if keys[..done].has(other)
            and not db.has_ended(other.0)
            and state.is_disabled(accounts, other.1) {
              none
            } else {
              (old db).waiting.row(other)
            }
    }

    if not db.has_ended(key.0) and state.is_disabled(accounts, key.1) { db.waiting.remove(key) }
  }
}
