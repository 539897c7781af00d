// The catalog of languages, which everyone shares.
import calls { Edit, Seen }
import unicode
import server/backend { Tx, User }
import ../share/names { name_key }
import ../share/characters { plain_spelling }
import ./access
import ./account
import ./kinship
import ./roles { Role }
import ./state { Blurb, Language, State, Title }

const max_languages_kept = 200

pub type Name = Title

pub data Details { name: Name, about: Blurb = "", parent_id: Text? = none }

// `inventor` is none for a natural language, or one whose inventor isn't here.
pub data Listed { key id: Text, name: Text, inventor: Text?, parent_id: Text? }

// `ancestors` begins with the parent, and ends with the oldest.
pub data Entry {
  id: Text,
  details: Details,
  is_invention: Bool,
  is_my_invention: Bool,
  keeper: Text,
  ancestors: List<Listed>,
  may_change: Bool,
}

// Lists every language by name.
export query catalog(user: User, db: State) -> List<Listed> {
  access.catalog(db, user)
    .map(((id, language)) => listed(db, id, language))
    .sorted_by(language => plain_spelling(language.name))
}

pub fn listed(db: State, id: Str, language: Language) -> Listed {
  inventor = if language.is_invention {
    some(account.name_of(db, language.keeper_id))
  } else {
    none
  }

  Listed { id, name: language.name, inventor, parent_id: language.parent_id }
}

export query entry(user: User, db: State, id: Text) -> Entry {
  language = access.language(db, user, id)
  elders = kinship.lineage(db.languages, id)
  Entry {
    id,
    details: details_of(language),
    is_invention: language.is_invention,
    is_my_invention: language.is_invention_of(user.id),
    keeper: account.name_of(db, language.keeper_id),
    ancestors: elders[1..].map(elder => listed(db, elder, access.language(db, user, elder))),
    may_change: access.may_change_language(user, language),
  }
}

fn details_of(language: Language) -> Details {
  Details { name: language.name, about: language.about, parent_id: language.parent_id }
}

// Returns the new language's id.
export mutation add(
  user: User,
  edit db: State,
  edit tx: Tx,
  is_invention: Bool,
  details: Details,
) -> Text {
  claim if succeeds { kinship.parent_of(db.languages, result) == details.parent_id }
  claim if succeeds { db.is_inventor(result, user.id) == is_invention }

  if db.languages.count_by(it => it.keeper, user.id) >= max_languages_kept {
    fail calls.invalid("You've added {max_languages_kept} languages, which is the most we keep.")
  }

  id = tx.new_id()
  Details { name, about, parent_id } = checked(db, id, details)
  db.languages.insert(id, Language { name, about, keeper_id: user.id, is_invention, parent_id })
  proof kinship.a_safe_move_makes_no_loop(old db.languages, db.languages, id)
  if is_invention { db.known.insert((user.id, id), tx.now) }
  id
}

export mutation update(user: User, edit db: State, id: Text, change: Edit<Details>) -> Details {
  saved = access.language_to_change(db, user, id)
  Details { name, about, parent_id } = checked(db, id, change.over(details_of(saved)))
  db.languages.put(id, Language { ..saved, name, about, parent_id })
  proof kinship.a_safe_move_makes_no_loop(old db.languages, db.languages, id)
  Details { name, about, parent_id }
}

export mutation remove(user: User, edit db: State, id: Text, seen: Seen<Details>) {
  saved = access.language_to_change(db, user, id)
  seen.check_unchanged(details_of(saved))
  if db.is_in_use(id) {
    fail calls.invalid(
      "It can't be removed, since it's in a relay or is another language's parent."
    )
  }

  if db.speakers_of(id).any(speaker_id => speaker_id != saved.keeper_id) {
    fail calls.invalid("It can't be removed, since someone else has said that they know it.")
  }

  db.known.remove((saved.keeper_id, id))
  db.languages.remove(id)
  proof kinship.a_safe_move_makes_no_loop(old db.languages, db.languages, id)
}

// For a language that was listed before its inventor joined. They take over its entry.
export mutation credit(user: User, edit db: State, id: Text, inventor_id: Text) {
  saved = access.language_to_change(db, user, id)
  if saved.is_invention { fail calls.invalid("This language already has an inventor.") }
  if not db.known.has((inventor_id, id)) {
    fail calls.invalid("Its inventor first has to say that they know it.")
  }

  db.languages.put(id, Language { ..saved, keeper_id: inventor_id, is_invention: true })
  proof kinship.a_safe_move_makes_no_loop(old db.languages, db.languages, id)
}

// The language is the user's invention, or anyone's if they're staff. Its inventor has had no turn
// in it, and isn't waiting with it in a running relay.
spec fn may_withdraw_credit(db: State, user: User, id: Text) -> Bool {
  language = db.languages.row(id) else return false
  language.is_invention
    and (user.id == language.keeper_id or user.role >= Role.staff.rank())
    and every relay_id: Text {
      db.turns.row((relay_id, language.keeper_id))?.language_id != id
        and (db.has_ended(relay_id)
          or db.waiting.row((relay_id, language.keeper_id))?.language_id != id)
    }
}

// It becomes an ordinary entry, which its former inventor still keeps and knows.
export mutation withdraw_credit(user: User, edit db: State, id: Text) {
  claim succeeds == may_withdraw_credit(old db, user, id)
  claim if succeeds and (old db).languages.row(id) is some(was) {
    db.languages.row(id) == Language { ..was, is_invention: false }
  }

  claim identical(db.known, (old db).known)

  saved = access.language_to_change(db, user, id)
  if not saved.is_invention { fail calls.invalid("Nobody is credited with this language.") }
  turns = db.turns.all_with_key(it => it.language, id).keys()
  if turns.any(key => key.1 == saved.keeper_id) {
    fail calls.invalid("The credit has to stay, since its inventor has had a turn in it.")
  }

  // A relay that has ended keeps its last queue, but nobody is waiting there.
  places = db.waiting.all_with_key(it => it.language, id).keys()
  if places.any(key => key.1 == saved.keeper_id and not db.has_ended(key.0)) {
    fail calls.invalid("The credit has to stay while its inventor is waiting with it in a relay.")
  }

  db.languages.put(id, Language { ..saved, is_invention: false })
  proof kinship.a_safe_move_makes_no_loop(old db.languages, db.languages, id)
}

// Returns the details as they're to be saved for the language `id`, unless they don't fit in.
fn checked(db: State, id: Str, typed: Details) -> Details {
  if typed.parent_id is some(parent_id) { check_parent(db, id, parent_id) }
  Details { ..typed, name: free_name(db, id, typed.name) }
}

fn check_parent(db: State, id: Str, parent_id: Str) {
  if not db.languages.has(parent_id) {
    fail calls.invalid("That parent isn't in the catalog.", field: "parent_id")
  }

  if kinship.lineage(db.languages, parent_id).has(id) {
    fail calls.invalid(
      "A language can't evolve from itself, or from one of its own descendants.",
      field: "parent_id",
    )
  }
}

fn free_name(db: State, id: Str, typed: Title) -> Title {
  name = Title.of(unicode.trim(typed)) else panic("a title isn't blank")
  if db.languages.get(id)?.name == name { return name }
  if plain_spelling(name).is_empty() {
    fail calls.invalid("Enter a name that can be seen.", field: "name")
  }

  for other_id in db.languages.all_with_key(it => it.name, name_key(name)).keys() {
    if other_id != id {
      fail calls.invalid("{db.language_name(other_id)} is already in the catalog.", field: "name")
    }
  }

  name
}
