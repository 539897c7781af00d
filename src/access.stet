// Who may see and do what. Queries and mutations get their rows from these functions, and don't
// test the user themselves.
import calls
import server/backend { User }
import ./roles { Role }
import ./state { Language, Relay, State }

// ## Languages
// Everyone who is signed in may read the whole catalog.

pub fn catalog(db: State, _user: User) -> List<(Text, Language)> { db.languages.all().to_list() }

pub fn language(db: State, _user: User, id: Str) -> Language {
  db.languages.get(id) else fail calls.not_found("That language isn't in the catalog.")
}

pub fn may_change_language(user: User, saved: Language) -> Bool {
  saved.keeper_id == user.id or user.role >= Role.staff.rank()
}

pub fn language_to_change(db: State, user: User, id: Str) -> Language {
  saved = language(db, user, id)
  if not may_change_language(user, saved) {
    fail calls.forbidden("Only the person who keeps this language's entry can change it.")
  }

  saved
}

pub fn check_inventor(db: State, user: User, language_id: Str) {
  if not db.is_inventor(language_id, user.id) {
    fail calls.invalid("Choose a language that you invented.", field: "language_id")
  }
}

// ## Relays
// Everyone who is signed in may see who is in a relay, and how far it has got.

pub fn relay(db: State, _user: User, id: Str) -> Relay {
  db.relays.get(id) else fail calls.not_found("There's no such relay.")
}

pub fn running_relay(db: State, user: User, id: Str) -> Relay {
  saved = relay(db, user, id)
  if saved.ended_at is not none { fail calls.invalid("The host has ended this relay.") }
  saved
}

pub fn hosted_relay(db: State, user: User, id: Str) -> Relay {
  saved = running_relay(db, user, id)
  if saved.host_id != user.id { fail calls.forbidden("Only the host can do that.") }
  saved
}

// A player may withdraw themselves from a relay, and its host may withdraw anyone.
pub fn check_may_withdraw(db: State, user: User, relay_id: Str, player_id: Str) {
  saved = running_relay(db, user, relay_id)
  if user.id != player_id and user.id != saved.host_id {
    fail calls.forbidden("Only the host can do that for someone else.")
  }
}
