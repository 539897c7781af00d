// Keeping a relay moving when its player is silent: a reminder, more time, and the deadline itself.
import calls
import error
import server/backend { Tx, User }
import server/jobs
import ./access
import ./notices
import ./state { State, Turn, database, reminder_lead }
import ./turns

pub type ExtraDays = Int where 1 <= it <= 30, "Enter 1 to 30 whole days."

// The turn is named by its player, so that a screen which is out of date can't extend the next one.
export mutation extend(
  user: User,
  edit db: State,
  edit tx: Tx,
  relay_id: Text,
  player_id: Text,
  days: ExtraDays,
) {
  spec earlier = (old db).turns.row((relay_id, player_id))
  claim succeeds
    == ((old db).is_running(relay_id)
      and (old db).relays.row(relay_id)?.host_id == user.id
      and earlier?.status == :writing
      and earlier?.deadline is some(deadline)
      and tx.now < deadline)
  claim if succeeds and earlier?.deadline is some(deadline) {
    db.turns.row((relay_id, player_id))?.deadline == deadline + 24h * days
  }

  _ = access.hosted_relay(db, user, relay_id)
  key = (relay_id, player_id)
  turn = db.turns.get(key) else fail calls.invalid("They don't hold the text.")
  if turn.is_overdue(tx.now) or turn.ran_out() { fail calls.invalid("They've run out of time.") }
  if turn.status != :writing { fail calls.invalid("They don't hold the text.") }
  deadline = (turn.deadline else fail calls.invalid("That turn has no deadline.")) + 24h * days
  db.turns.put(key, Turn { ..turn, deadline, is_reminded: false })
  notices.tell(edit tx, relay_id, player_id, :more_time, deadline: deadline)
}

// Acts on each deadline until the server stops, and first on any that came while it was stopped.
pub fn keep_all() {
  jobs.when_due(database, db => db.turns.times(it => it.due), keep)
}

// One step does both jobs, so that a reminder can't come after the deadline.
fn keep(edit db: State, edit tx: Tx, key: (Text, Text)) {
  (relay_id, player_id) = key
  turn = db.turns.get(key) else return
  deadline = turn.deadline else return
  if turn.status != :writing or db.has_ended(relay_id) { return }
  if turn.is_overdue(tx.now) {
    turns.run_out(edit db, edit tx, relay_id, player_id) catch e { fail error.other("{e}") }
  } else if not turn.is_reminded and deadline - reminder_lead <= tx.now {
    db.turns.put(key, Turn { ..turn, is_reminded: true })
    notices.tell(edit tx, relay_id, player_id, :reminder, deadline: deadline)
  }
}
