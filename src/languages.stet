// The catalog of languages, which everyone shares.
import calls
import unicode
import server/backend { Tx, User }
import ./access
import ./account
import ./state { Blurb, Language, State, Title }

const max_languages_kept = 200

pub data Details { name: Title, about: Blurb = "" }

// `inventor` is none for a natural language, or one whose inventor isn't here.
pub data Listed { key id: Text, name: Text, inventor: Text? }

// Lists every language by name.
export query catalog(user: User, db: State) -> List<Listed> {
  access.catalog(db, user)
    .map(((id, language)) => listed(db, id, language))
    .sorted_by(language => state.name_key(language.name))
}

fn listed(db: State, id: Str, language: Language) -> Listed {
  inventor = if language.is_invention {
    some(account.name_of(db, language.keeper_id))
  } else {
    none
  }

  Listed { id, name: language.name, inventor }
}

// Returns the new language's id.
export mutation add(
  user: User,
  edit db: State,
  edit tx: Tx,
  is_invention: Bool,
  details: Details,
) -> Text {
  if db.languages.count_by(it => it.keeper, user.id) >= max_languages_kept {
    fail calls.invalid("You've added {max_languages_kept} languages, which is the most we keep.")
  }

  id = tx.new_id()
  name = free_name(db, id, details.name)
  db.languages.insert(id, Language { name, about: details.about, keeper_id: user.id, is_invention })
  id
}

// Returns the name as it's to be saved, unless another language has it.
fn free_name(db: State, id: Str, typed: Title) -> Title {
  name = Title.of(unicode.trim(typed)) else panic("a title isn't blank")
  if db.languages.find(it => it.name, state.name_key(name)) is some((other_id, other))
      and other_id != id {
    fail calls.invalid("{other.name} is already in the catalog.", field: "name")
  }

  name
}
