// A player's own list of absences. Nobody else sees it, and lineup.stet has what they're told.
import calls
import time
import server/backend { Now, Tx, User }
import ./state { Absence, State, max_absences }

pub data ShownAbsence { key id: Text, first_day: time.Date, last_day: time.Date }

// Gives those that aren't over, earliest first.
export query mine(user: User, db: State, now: Now) -> List<ShownAbsence> {
  db.absences.all()
    .under(user.id)
    .to_list()
    .filter(((_, it)) => not it.is_over(now))
    .map(((key, it)) => ShownAbsence { id: key.1, first_day: it.first_day, last_day: it.last_day })
    .sorted_by(it => it.first_day.day_number())
}

// Returns the absence's id. Those that are over are forgotten, so they don't count.
export mutation add(
  user: User,
  edit db: State,
  edit tx: Tx,
  first_day: time.Date,
  last_day: time.Date,
) -> Text {
  claim if succeeds {
    db.absences.row((user.id, result)) is some(saved)
      and saved.first_day == first_day
      and saved.last_day == last_day
  }

  if last_day < first_day {
    fail calls.invalid("An absence can't end before it begins.", field: "last_day")
  }

  absence = Absence { first_day, last_day }
  if absence.is_over(tx.now) {
    fail calls.invalid("That absence is already over, in UTC.", field: "last_day")
  }

  for (key, earlier) in db.absences.all().under(user.id).to_list() {
    if earlier.is_over(tx.now) { db.absences.remove(key) }
  }

  if db.absences.count_under(user.id) >= max_absences {
    fail calls.invalid("You can list up to {max_absences} absences. Remove one first.")
  }

  id = tx.new_id()
  db.absences.insert((user.id, id), absence)
  id
}

export mutation remove(user: User, edit db: State, id: Text) {
  if not db.absences.has((user.id, id)) { fail calls.not_found("That absence isn't on your list.") }
  db.absences.remove((user.id, id))
}
