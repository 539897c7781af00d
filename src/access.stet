// Who may see and do what. Queries and mutations get their rows from these functions, and don't
// test the user themselves.
import calls
import server/backend { User }
import server/members { Members }
import server/private_rows
import ./roles { Role }
import ./state { Language, Passage, Relay, State, Turn }

// ## Languages
// Everyone who is signed in may read the whole catalog.

pub fn catalog(db: State, _user: User) -> List<(Text, Language)> { db.languages.all().to_list() }

pub fn language(db: State, _user: User, id: Str) -> Language {
  db.languages.get(id) else fail calls.not_found("That language isn't in the catalog.")
}

pub fn may_change_language(user: User, saved: Language) -> Bool {
  saved.keeper_id == user.id or user.role >= Role.staff.rank()
}

pub fn language_to_change(db: State, user: User, id: Str) -> Language {
  saved = language(db, user, id)
  if not may_change_language(user, saved) {
    fail calls.forbidden("Only the person who keeps this language's entry can change it.")
  }

  saved
}

pub fn check_inventor(db: State, user: User, language_id: Str) {
  if not db.is_inventor(language_id, user.id) {
    fail calls.invalid("Choose a language that you invented.", field: "language_id")
  }
}

// ## Relays
// Everyone who is signed in may see who is in a relay, and how far it has got.

pub fn relay(db: State, _user: User, id: Str) -> Relay {
  db.relays.get(id) else fail calls.not_found("There's no such relay.")
}

pub fn running_relay(db: State, user: User, id: Str) -> Relay {
  saved = relay(db, user, id)
  if saved.ended_at is not none { fail calls.invalid("This relay has ended.") }
  saved
}

pub fn hosted_relay(db: State, user: User, id: Str) -> Relay {
  saved = running_relay(db, user, id)
  if saved.host_id != user.id { fail calls.forbidden("Only the host can do that.") }
  saved
}

// This is the only power of a host's that staff can have.
pub fn may_end_relay(user: User, saved: Relay, accounts: Members) -> Bool {
  saved.host_id == user.id
    or (user.role >= Role.staff.rank() and state.is_disabled(accounts, saved.host_id))
}

pub fn relay_to_end(db: State, user: User, accounts: Members, id: Str) -> Relay {
  saved = running_relay(db, user, id)
  if not may_end_relay(user, saved, accounts) { fail calls.forbidden("Only the host can do that.") }
  saved
}

// A player may leave the queue, give up their turn or hand on their locked passage. The host may do
// any of those for them.
pub fn acts_for(user: User, saved: Relay, player_id: Str) -> Bool {
  user.id == player_id or user.id == saved.host_id
}

pub fn check_acts_for(db: State, user: User, relay_id: Str, player_id: Str) {
  if not acts_for(user, running_relay(db, user, relay_id), player_id) {
    fail calls.forbidden("Only the host can do that for someone else.")
  }
}

// Returns the user's turn, if they hold the text and still have time.
pub fn open_turn(db: State, user: User, now: Moment, relay_id: Str) -> Turn {
  _ = running_relay(db, user, relay_id)
  turn = db.turns.get((relay_id, user.id)) else fail calls.forbidden("It isn't your turn.")
  if turn.is_overdue(now) or turn.ran_out() { fail calls.invalid("You've run out of time.") }
  match turn.status {
    :writing => turn
    :passed => fail calls.invalid("You've passed your passage on, so it's locked.")
    :dropped => fail calls.invalid("Your turn has been given up or taken back.")
  }
}

// ## Passages
// These three functions are the only ways for a reply to get at a passage, as main.stet claims.

// Returns a whole passage, if it's the user's own or has been revealed.
pub fn passage(db: State, user: User, relay_id: Str, author_id: Str) -> Passage? {
  claim if result is not none and author_id != user.id {
    db.relays.row(relay_id)?.ended_at is not none
      and db.turns.row((relay_id, author_id))?.status == :passed
  }

  claim if result is not none { result == db.written(relay_id, author_id) }
  claim if db.is_valid()
      and (author_id == user.id
        or (db.has_ended(relay_id) and db.turns.row((relay_id, author_id))?.status == :passed)) {
    result == db.written(relay_id, author_id)
  }

  key = (relay_id, author_id)
  is_revealed = db.has_ended(relay_id) and db.turns.get(key)?.status == :passed
  if author_id != user.id and not is_revealed { return none }
  stored = try db.passages.get(key)
  stored.read(private_rows.read_as(author_id))
}

// What a player is given to decipher, which is all of a passage but its meaning.
pub data Clue { text: Text, word_list: Text, notes: Text }

// Returns what the user was handed in this relay, if anything.
pub fn received(db: State, user: User, relay_id: Str) -> Clue? {
  source_id = try db.turns.get((relay_id, user.id))?.source_id
  stored = try db.passages.get((relay_id, source_id))
  source = try stored.read(private_rows.read_as(source_id))
  Clue { text: source.text, word_list: source.word_list, notes: source.notes }
}

// The passage is the user's own, was handed to them, or has been revealed.
pub spec fn may_read(db: State, user_id: Text, relay_id: Text, author_id: Text) -> Bool {
  author_id == user_id
    or db.turns.row((relay_id, user_id))?.source_id == author_id
    or (db.has_ended(relay_id) and db.turns.row((relay_id, author_id))?.status == :passed)
}

// Returns a passage's word list, if the user can read it at their desk or in the story.
pub fn word_list(db: State, user: User, relay_id: Str, author_id: Str) -> Text? {
  claim if result is not none {
    may_read(db, user.id, relay_id, author_id)
      and result == db.written(relay_id, author_id)?.word_list
  }

  claim if db.is_valid() and may_read(db, user.id, relay_id, author_id) {
    result == db.written(relay_id, author_id)?.word_list
  }

  if db.turns.get((relay_id, user.id))?.source_id == author_id {
    received(db, user, relay_id)?.word_list
  } else {
    passage(db, user, relay_id, author_id)?.word_list
  }
}
