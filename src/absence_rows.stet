// The days on which players are away. A row is keyed by its player's id, and then its own.
part of state

// Both days are included, and are in UTC.
pub data Absence { first_day: time.Date, last_day: time.Date } where first_day <= last_day

pub const max_absences = 10

pub fn Absence.is_over(self, now: Moment) -> Bool { @last_day.start_of_day() + 24h <= now }

// ## Rules

fn players_list_their_own_absences(before: State, after: State, user_id: Str) -> Bool {
  after.absences.all_changes(before.absences, (key, _, _) => key.0 == user_id)
}

fn absences_are_within_the_limit(before: State, after: State) -> Bool {
  after.absences.all_changes(before.absences, (key, was, _) => {
    was is not none or after.absences.count_under(key.0) <= max_absences
  })
}
