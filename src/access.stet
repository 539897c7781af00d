// Who may see and do what. Queries and mutations get their rows from these functions, and don't
// test the user themselves.
import calls
import server/backend { User }
import ./roles { Role }
import ./state { Language, State }

// Everyone who is signed in may read the whole catalog.
pub fn catalog(db: State, _user: User) -> List<(Text, Language)> { db.languages.all().to_list() }

pub fn language(db: State, _user: User, id: Str) -> Language {
  db.languages.get(id) else fail calls.not_found("That language isn't in the catalog.")
}

pub fn may_change_language(user: User, saved: Language) -> Bool {
  saved.keeper_id == user.id or user.role >= Role.staff.rank()
}

pub fn language_to_change(db: State, user: User, id: Str) -> Language {
  saved = language(db, user, id)
  if not may_change_language(user, saved) {
    fail calls.forbidden("Only the person who keeps this language's entry can change it.")
  }

  saved
}
