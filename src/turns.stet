// Moving the text along: passing it on, taking it back, and ending the relay.
import calls { Seen }
import server/backend { Tx, User }
import server/members { Members }
import ../share/readiness
import ./access
import ./account
import ./lineup
import ./matching
import ./notices
import ./passages { Writing }
import ./roles { Role }
import ./state { Relay, State, Turn }

// Whether `player_id` is now writing, from the passage of `source_id`.
spec fn holds_passage(db: State, relay_id: Text, player_id: Text, source_id: Text) -> Bool {
  db.turns.row((relay_id, player_id)) is some(turn)
    and turn.status == :writing
    and turn.source_id == source_id
}

// The user holds the text, is in time, and has seen their passage, which is ready. They've chosen
// an eligible player who isn't away or disabled, or nobody if all who are eligible are away.
spec fn may_pass_on(
  db: State,
  accounts: Members,
  now: Moment,
  user_id: Text,
  relay_id: Text,
  seen: Writing,
  next_id: Text?,
) -> Bool {
  turn = db.turns.row((relay_id, user_id)) else return false
  turn.status == :writing
    and (if turn.deadline is some(deadline) { now < deadline })
    and seen.is_saved_as(db, relay_id, user_id)
    and readiness.problem(seen.text, seen.word_list, seen.meaning) is none
    and if next_id is some(player_id) {
      matching.can_take(db, relay_id, turn.language_id, player_id, now)
        and not state.is_disabled(accounts, player_id)
    } else {
      every player_id: Text {
        not matching.can_take(db, relay_id, turn.language_id, player_id, now)
      }
    }
}

// Locks the user's passage, and hands it to `next_id`. That's none only if nobody can take it,
// and then the passage waits to be handed on, or for the relay to end.
export mutation pass_on(
  user: User,
  edit db: State,
  edit tx: Tx,
  relay_id: Text,
  seen: Seen<Writing>,
  next_id: Text?,
) {
  claim if (old db).is_valid() {
    succeeds
      == may_pass_on(old db, (old tx).members, tx.now, user.id, relay_id, seen.value, next_id)
  }

  claim if succeeds { db.turns.row((relay_id, user.id))?.status == :passed }
  claim if succeeds and (old db).is_valid() { seen.value.is_saved_as(db, relay_id, user.id) }
  claim if succeeds and next_id is some(player_id) {
    holds_passage(db, relay_id, player_id, user.id)
  }

  turn = access.open_turn(db, user, tx.now, relay_id)
  writing = passages.own_writing(db, user, relay_id)
  seen.check_unchanged(writing)
  proof state.only_the_newest_turn_is_open(db, relay_id)
  if readiness.problem(writing.text, writing.word_list, writing.meaning) is some(problem) {
    fail calls.invalid(problem)
  }

  if next_id is none and matching.anyone_can_take(db, relay_id, turn.language_id, tx.now) {
    fail calls.invalid("Someone can take your passage now. Choose who goes next.")
  }

  db.turns.put((relay_id, user.id), Turn { ..turn, status: :passed, ended_at: tx.now })
  if next_id is some(player_id) {
    begin_turn(edit db, edit tx, relay_id, user.id, player_id)
  } else {
    notices.tell_host(db, edit tx, relay_id, :stalled)
  }
}

// The newest passage is locked, the user is its author or the host, and the player is eligible and
// isn't away or disabled.
spec fn may_hand_on(
  db: State,
  accounts: Members,
  now: Moment,
  user_id: Text,
  relay_id: Text,
  source_id: Text,
  next_id: Text,
) -> Bool {
  db.is_running(relay_id)
    and (user_id == source_id or db.relays.row(relay_id)?.host_id == user_id)
    and db.is_newest(relay_id, source_id)
    and db.turns.row((relay_id, source_id)) is some(source)
    and source.status == :passed
    and matching.can_take(db, relay_id, source.language_id, next_id, now)
    and not state.is_disabled(accounts, next_id)
}

// Hands on a locked passage that nobody holds. It's named by its author, so that a screen which is
// out of date can't hand on a later one.
export mutation hand_on(
  user: User,
  edit db: State,
  edit tx: Tx,
  relay_id: Text,
  source_id: Text,
  next_id: Text,
) {
  claim if (old db).is_valid() {
    succeeds == may_hand_on(old db, (old tx).members, tx.now, user.id, relay_id, source_id, next_id)
  }

  claim if succeeds { holds_passage(db, relay_id, next_id, source_id) }

  access.check_acts_for(db, user, relay_id, source_id)
  begin_turn(edit db, edit tx, relay_id, source_id, next_id)
}

fn begin_turn(edit db: State, edit tx: Tx, relay_id: Str, source_id: Str, player_id: Str) {
  // Nobody comes home to find that their time was running on a day that they'd listed.
  claim if succeeds and db.turns.row((relay_id, player_id)) is some(turn) {
    every id: Text, moment: Moment {
      if db.absences.row((player_id, id)) is some(absence)
          and turn.began_at <= moment <= (turn.deadline else turn.began_at) {
        moment < absence.first_day.start_of_day() or absence.last_day.start_of_day() + 24h <= moment
      }
    }
  }

  source = free_passage(db, relay_id, source_id)
  key = (relay_id, player_id)
  if not db.waiting.has(key) or db.turns.has(key) {
    fail calls.invalid("That player isn't waiting for a turn any more.")
  }

  // Disabling and each start take a player out of the queue, but the rule doesn't rest on those.
  if state.is_disabled(tx.members, player_id) {
    name = account.name_of(db, player_id)
    fail calls.invalid("{name}'s account is disabled. The host can remove them from the queue.")
  }

  if matching.clash(db, player_id, source.language_id) is some(clash) {
    (name, known) = (account.name_of(db, player_id), db.language_name(clash.known_id))
    fail calls.invalid(
      "{name} knows {known}, and so can't be handed {db.language_name(source.language_id)}."
    )
  }

  if db.would_miss_turn(relay_id, player_id, tx.now) {
    fail calls.invalid("{account.name_of(db, player_id)} is away for this turn.")
  }

  entrant = db.waiting.get(key) else panic("they were just found")
  deadline = db.relays.get(relay_id)?.deadline_from(tx.now)
  db.waiting.remove(key)
  db.turns.insert(key, Turn {
    number: source.number + 1,
    language_id: entrant.language_id,
    source_id,
    began_at: tx.now,
    deadline,
  })

  notices.tell(edit tx, relay_id, player_id, :your_turn, deadline: deadline)
}

// Returns the turn whose passage is to be handed on, unless it's unfinished or someone has it.
fn free_passage(db: State, relay_id: Str, source_id: Str) -> Turn {
  claim if db.is_valid() {
    succeeds
      == (db.link(relay_id, source_id)?.status == :passed and db.is_newest(relay_id, source_id))
  }

  claim if succeeds {
    db.turns.row((relay_id, source_id)) == result and result.status == :passed
  }

  source = db.turns.get((relay_id, source_id)) else fail calls.not_found("There's no such passage.")
  if source.status != :passed {
    fail calls.invalid("Its author hasn't passed that passage on.")
  }

  if db.turns.find(it => it.place, (relay_id, source.number + 1)) is not none {
    fail calls.invalid("That passage has already been handed to someone.")
  }

  prove every other_id: Text {
    if db.is_valid() and db.link(relay_id, other_id) is some(other) {
      other.number <= source.number + 1
    }
  } by {
    if db.link(relay_id, other_id) is some(other) and other.number > source.number + 1 {
      state.chain_has_no_gap(db, relay_id, other_id, source.number + 1)
    }
  }

  source
}

// Ends a turn without its passage, so that the one before can go to someone else. The player has
// seen the story, so they don't get another turn.
export mutation drop(user: User, edit db: State, edit tx: Tx, relay_id: Text, player_id: Text) {
  access.check_acts_for(db, user, relay_id, player_id)
  turn = db.turns.get((relay_id, player_id)) else fail calls.invalid("They don't hold the text.")
  if turn.status == :dropped { return }
  if turn.status == :passed {
    fail calls.invalid("That passage has been passed on, so it stays.")
  }

  if turn.source_id is none {
    fail calls.invalid("A relay can't go on without its opening. End the relay instead.")
  }

  // This would keep `run_out` from handing the passage on.
  if turn.is_overdue(tx.now) { fail calls.invalid("That turn has just run out of time.") }
  cut_short(edit db, tx.now, relay_id, player_id)
  notices.tell_host(db, edit tx, relay_id, :stalled)
}

// Ends a turn whose deadline has come, and hands what it received to the suggested player, if any.
pub fn run_out(edit db: State, edit tx: Tx, relay_id: Str, player_id: Str) {
  spec late = (old db).turns.row((relay_id, player_id))
  claim if late?.is_overdue(tx.now) != true { identical(db, old db) }
  claim if succeeds and (old db).is_valid() and late?.is_overdue(tx.now) == true {
    db.turns.row((relay_id, player_id))?.ran_out() == true
  }

  // The passage waits only if nobody could take it.
  claim if succeeds
      and (old db).is_valid()
      and late?.is_overdue(tx.now) == true
      and late?.source_id is some(source_id)
      and (old db).turns.row((relay_id, source_id)) is some(source) {
    (any next_id: Text { holds_passage(db, relay_id, next_id, source_id) }) or every next_id: Text {
      not matching.can_take(old db, relay_id, source.language_id, next_id, tx.now)
    }
  }

  turn = db.turns.get((relay_id, player_id)) else return
  if not turn.is_overdue(tx.now) or db.has_ended(relay_id) { return }
  source_id = turn.source_id else panic("the opening has no deadline")
  source = db.turns.get((relay_id, source_id)) else panic("a turn is never removed")

  cut_short(edit db, tx.now, relay_id, player_id)
  next_id = lineup.suggested_id(db, relay_id, source.language_id, tx.now)
  if next_id is some(id) { begin_turn(edit db, edit tx, relay_id, source_id, id) }
  notices.tell_of_lapse(db, edit tx, relay_id, player_id, next_id)
}

// The relay is running, and the user is its host, or is staff while its host is disabled. They've
// seen who holds the text, if anyone does.
spec fn may_end(db: State, accounts: Members, user: User, relay_id: Text, seen_id: Text?) -> Bool {
  host_id = db.relays.row(relay_id)?.host_id else return false
  db.is_running(relay_id)
    and (user.id == host_id
      or (user.role >= Role.staff.rank() and state.is_disabled(accounts, host_id)))
    and if seen_id is some(player_id) {
      db.turns.row((relay_id, player_id))?.status == :writing
    } else {
      every player_id: Text { db.turns.row((relay_id, player_id))?.status != :writing }
    }
}

// `seen_holder` is the id of whoever the user saw holding the text, whose turn this cuts short.
export mutation end_relay(
  user: User,
  edit db: State,
  edit tx: Tx,
  relay_id: Text,
  seen_holder: Seen<Text?>,
) {
  claim if (old db).is_valid() {
    succeeds == may_end(old db, (old tx).members, user, relay_id, seen_holder.value)
  }

  claim if succeeds { db.has_ended(relay_id) }

  relay = access.relay_to_end(db, user, tx.members, relay_id)
  holder_id = db.holder_of(relay_id)
  seen_holder.check_unchanged(
    holder_id,
    "The text has moved on. Look again before you end the relay.",
  )

  if holder_id is some(id) { cut_short(edit db, tx.now, relay_id, id) }
  db.relays.put(relay_id, Relay { ..relay, ended_at: tx.now })
  for (id, _) in db.turns_in(relay_id) { notices.tell(edit tx, relay_id, id, :ended) }
  for (id, _) in db.queue_of(relay_id) { notices.tell(edit tx, relay_id, id, :ended) }
}

// Drops a player's turn if it's still open.
fn cut_short(edit db: State, now: Moment, relay_id: Str, player_id: Str) {
  key = (relay_id, player_id)
  if db.turns.get(key) is some(turn) and turn.status == :writing {
    db.turns.put(key, Turn { ..turn, status: :dropped, ended_at: now })
  }
}
