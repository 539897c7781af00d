// Which languages each player knows. Everyone can see this, since it explains who is eligible.
import calls
import server/backend { Now, User }
import ../share/characters { plain_spelling }
import ./access
import ./account
import ./languages { Listed }
import ./state { State }

const max_known = 300

pub data MyLanguages { invented: List<Listed> = [], learned: List<Listed> = [] }

pub data Speaker { key id: Text, name: Text, is_me: Bool }

export query mine(user: User, db: State) -> MyLanguages {
  var found = MyLanguages {}
  for (_, id) in db.known.all().under(user.id).keys() {
    language = access.language(db, user, id)
    edit group = if language.is_invention_of(user.id) { found.invented } else { found.learned }
    group.push(languages.listed(db, id, language))
  }

  found
}

export query speakers(user: User, db: State, language_id: Text) -> List<Speaker> {
  _ = access.language(db, user, language_id)
  db.speakers_of(language_id)
    .map(id => Speaker { id, name: account.name_of(db, id), is_me: id == user.id })
    .sorted_by(speaker => plain_spelling(speaker.name))
}

export mutation set_known(user: User, edit db: State, now: Now, language_id: Text, is_known: Bool) {
  claim if succeeds { db.known.has((user.id, language_id)) == is_known }
  claim if succeeds {
    every key: (Text, Text) {
      key == (user.id, language_id) or db.known.row(key) == (old db).known.row(key)
    }
  }

  language = access.language(db, user, language_id)
  key = (user.id, language_id)
  if is_known == db.known.has(key) { return }

  if is_known {
    if db.known.count_under(user.id) >= max_known {
      fail calls.invalid(
        "You can list up to {max_known} languages. One from each family is enough."
      )
    }

    db.known.insert(key, now)
  } else {
    if language.is_invention_of(user.id) { fail calls.invalid("You invented it, so you know it.") }
    db.known.remove(key)
  }
}
