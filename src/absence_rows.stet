// The days on which players are away. A row is keyed by its player's id, and then its own.
part of state

// Both days are included, and are in UTC.
pub data Absence { first_day: time.Date, last_day: time.Date } where first_day <= last_day

pub const max_absences = 10

pub fn Absence.is_over(self, now: Moment) -> Bool { @last_day.start_of_day() + 24h <= now }

// Whether an absence overlaps the time from `now` until the deadline of a turn that began then.
// With no turn length, that's just the moment itself.
pub spec fn State.is_away(self, relay_id: Text, player_id: Text, now: Moment) -> Bool {
  days = @relays.row(relay_id)?.turn_days else 0
  any id: Text {
    @absences.row((player_id, id)) is some(it)
      and it.first_day.start_of_day().micros() <= now.micros() + days * 86_400_000_000
      and now.micros() < it.last_day.start_of_day().micros() + 86_400_000_000
  }
}

pub fn State.would_miss_turn(self, relay_id: Str, player_id: Str, now: ChangeTime) -> Bool {
  claim result == @is_away(relay_id, player_id, now)

  until = @relays.get(relay_id)?.deadline_from(now) else now
  @absences.all().under(player_id).keys().any(key => {
    @absences.get(key) is some(it) and it.first_day.start_of_day() <= until and not it.is_over(now)
  })
}

// Returns the first day, from `now` on, on which a player wouldn't be away for a turn in this
// relay. There's none if they're away until the calendar ends.
pub fn State.free_from(self, relay_id: Str, player_id: Str, now: Moment) -> time.Date? {
  days = @relays.get(relay_id)?.turn_days else 0
  var day = time.date(now)
  for it in @absences.all().under(player_id).values().sorted_by(it => it.first_day.day_number()) {
    if time.days_between(day, it.first_day) <= days and day <= it.last_day {
      day = try it.last_day.plus_days(1)
    }
  }

  day
}

// ## Rules

fn guard_absences(before: State, after: State, edit tx: saved_state.Tx) {
  kept_players_list_their_own_absences = tx.keeps_rule(
    "only a player changes their absences",
    players_list_their_own_absences(before, after, tx.user_id),
  )
  proved require kept_players_list_their_own_absences

  kept_absences_are_within_the_limit = tx.keeps_rule(
    "a player lists at most ten absences",
    absences_are_within_the_limit(before, after),
  )
  proved require kept_absences_are_within_the_limit
}

fn players_list_their_own_absences(before: State, after: State, user_id: Str) -> Bool {
  after.absences.all_changes(before.absences, (key, _, _) => key.0 == user_id)
}

fn absences_are_within_the_limit(before: State, after: State) -> Bool {
  after.absences.all_changes(before.absences, (key, old_row, _) => {
    old_row is not none or after.absences.count_under(key.0) <= max_absences
  })
}
