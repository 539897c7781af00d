// Who may see and do what. Queries and mutations get their rows from these functions, and don't
// test the user themselves.
import server/backend { User }
import ./state { Language, State }

// Everyone who is signed in may read the whole catalog.
pub fn catalog(db: State, _user: User) -> List<(Text, Language)> { db.languages.all().to_list() }
