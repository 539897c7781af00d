// Keeping a relay moving when its player is silent.
import error
import server/backend { Tx }
import server/jobs
import ./state { State, database }
import ./turns

// Acts on each deadline until the server stops, and first on any that came while it was stopped.
pub fn keep_all() {
  jobs.when_due(database, db => db.turns.times(it => it.due), keep)
}

fn keep(edit db: State, edit tx: Tx, key: (Text, Text)) {
  turns.run_out(edit db, edit tx, key.0, key.1) catch e { fail error.other("{e}") }
}
