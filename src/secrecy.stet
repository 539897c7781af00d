// Proofs that a passage makes no difference to someone who may not see it. Each asks a query twice,
// with the passage replaced in between. Nothing calls these.
import server/backend { User }
import server/private_rows { Private }
import ./access
import ./passages
import ./state { Passage, ShortText, State }

// A refusal could give a secret away too.
type Outcome<T, E> = replied(T) | refused(E)

fn outcome<T, E>(ask: fn() -> T fails E) -> Outcome<T, E> {
  :replied(ask() catch failure { return :refused(failure) })
}

// A desk has nothing of a passage that's neither the user's own nor the one they received.
pub fn desk_hides_other_passages(
  edit db: State,
  user: User,
  asked_id: Text,
  relay_id: Text,
  author_id: Text,
  other: Passage,
) -> ProofOnly<Bool> fails nothing {
  claim result

  if author_id == user.id or db.turns.get((relay_id, user.id))?.source_id == author_id {
    return proof_only(true)
  }

  before = outcome(() => passages.desk(user, db, asked_id))
  db.passages.put((relay_id, author_id), Private(author_id, other))
  after = outcome(() => passages.desk(user, db, asked_id))
  proof_only(identical(before, after))
}

// Nor has it what anyone else's passage means, even the one that the user received.
pub fn desk_hides_meanings(
  edit db: State,
  user: User,
  asked_id: Text,
  relay_id: Text,
  author_id: Text,
  passage: Passage,
  other_meaning: ShortText,
) -> ProofOnly<Bool> fails nothing {
  claim result

  if author_id == user.id { return proof_only(true) }
  db.passages.put((relay_id, author_id), Private(author_id, passage))
  before = outcome(() => passages.desk(user, db, asked_id))
  db.passages.put((relay_id, author_id), Private(author_id, Passage {
    ..passage,
    meaning: other_meaning,
  }))

  after = outcome(() => passages.desk(user, db, asked_id))
  proof_only(identical(before, after))
}

// A language's words get at passages only by `access.word_list`. That has nothing of one that the
// user may not read, and nothing but the word list of any other.
pub fn words_hide_other_passages(
  edit db: State,
  user: User,
  asked: (Text, Text),
  relay_id: Text,
  author_id: Text,
  passage: Passage,
  other: Passage,
) -> ProofOnly<Bool> fails nothing {
  claim if not access.may_read(old db, user.id, relay_id, author_id)
      or passage.word_list == other.word_list {
    result
  }

  db.passages.put((relay_id, author_id), Private(author_id, passage))
  before = access.word_list(db, user, asked.0, asked.1)
  db.passages.put((relay_id, author_id), Private(author_id, other))
  after = access.word_list(db, user, asked.0, asked.1)
  proof_only(identical(before, after))
}
