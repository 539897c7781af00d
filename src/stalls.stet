// Telling a host when a passage that nobody could take gains someone who can.
import server/backend { Now, Tx }
import server/jobs
import ./matching
import ./notices
import ./state { Stall, State, database }

// This runs after every change, so no mutation has to remember it. Matching can be slow, so a stall
// that the change may bear on is only marked, and `review` looks at it a moment later.
pub fn follow(before: State, edit db: State, now: Now) {
  var moved = Set<Text>(), doubted = Set<Text>(), players = Set<Text>()
  _ = db.relays.all_changes(before.relays, (id, _, _) => noting(edit moved, id))
  _ = db.turns.all_changes(before.turns, (key, _, _) => noting(edit moved, key.0))
  _ = db.waiting.all_changes(before.waiting, (key, _, _) => noting(edit doubted, key.0))
  _ = db.known.all_changes(before.known, (key, _, _) => noting(edit players, key.0))
  _ = db.absences.all_changes(before.absences, (key, _, _) => noting(edit players, key.0))
  has_same_families = db.languages.all_changes(before.languages, (_, was, language) => {
    was is none or language is none or was?.parent_id == language?.parent_id
  })

  for player_id in players {
    for (id, _) in db.waiting.all_with_key(it => it.player, player_id).keys() {
      _ = doubted.add(id)
    }
  }

  if not has_same_families {
    for id in db.stalls.all().keys() { _ = doubted.add(id) }
  }

  for id in doubted { mark(edit db, now, id) }
  for id in moved {
    mark(edit db, now, id)
    begin_or_end(edit db, now, id)
  }
}

// Returns true, so that `all_changes` goes on to every row.
fn noting(edit ids: Set<Text>, id: Str) -> Bool {
  _ = ids.add(id)
  true
}

fn mark(edit db: State, now: Moment, relay_id: Str) {
  _ = db.stalls.update(relay_id, it => if it.stage != :told { it.review_at = now })
}

fn begin_or_end(edit db: State, now: Now, relay_id: Str) {
  if not db.is_stalled(relay_id) {
    db.stalls.remove(relay_id)
  } else if not db.stalls.has(relay_id) {
    db.stalls.insert(relay_id, as_it_stands(db, now, relay_id))
  }
}

// For a start, since an earlier release kept no stalls.
pub fn add_missing(edit db: State, now: Now) {
  for id in db.relays.all_by(it => it.running_by_host).keys() { begin_or_end(edit db, now, id) }
}

// Left alone, who is away only changes at midnight UTC.
fn as_it_stands(db: State, now: Now, relay_id: Str) -> Stall {
  (_, turn) = db.latest_turn(relay_id) else panic("a stalled relay has a passage")
  is_stuck = not matching.anyone_can_take(db, relay_id, turn.language_id, now)
  Stall { stage: if is_stuck { :stuck } else { :takeable }, review_at: now.round_down(24h) + 24h }
}

// Reviews each stall that's due until the server stops.
pub fn review_all() {
  jobs.when_due(database, db => db.stalls.times(it => it.review), review)
}

fn review(edit db: State, edit tx: Tx, relay_id: Str) {
  stage = db.stalls.get(relay_id)?.stage else return
  if stage is :told { return }
  var stall = as_it_stands(db, tx.now, relay_id)
  if stage is :stuck and stall.stage is :takeable {
    stall.stage = :told
    notices.tell_host(db, edit tx, relay_id, :unstuck)
  }

  db.stalls.put(relay_id, stall)
}
