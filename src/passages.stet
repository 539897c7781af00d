// A player's desk: the passage that they received, and the one that they write.
import calls { Edit }
import server/backend { Now, User }
import server/private_rows { Private }
import ./access { Clue }
import ./state { LongText, Passage, ShortText, State }

pub type WordList = LongText

// A passage as its author sees it. While it's a draft, any part may be blank.
pub data Writing {
  text: ShortText = "",
  word_list: WordList = "",
  notes: LongText = "",
  meaning: ShortText = "",
}

// `received` is none for the host, and for someone who hasn't had a turn.
pub data Desk { received: Clue?, own: Writing }

pub fn Writing.new(passage: Passage) -> Writing {
  Passage { text, word_list, notes, meaning } = passage
  Writing { text, word_list, notes, meaning }
}

// Whether this is what the author has saved in this relay, part for part, or is blank if nothing
// is.
pub spec fn Writing.is_saved_as(self, db: State, relay_id: Text, author_id: Text) -> Bool {
  passage = db.written(relay_id, author_id) else return self == Writing {}
  @text == passage.text
    and @word_list == passage.word_list
    and @notes == passage.notes
    and @meaning == passage.meaning
}

export query desk(user: User, db: State, relay_id: Text) -> Desk {
  claim succeeds
  claim if succeeds and db.is_valid() { result.own.is_saved_as(db, relay_id, user.id) }

  // A player gets exactly the passage that was handed to them, and nothing if none was.
  claim if succeeds and db.is_valid() {
    if db.turns.row((relay_id, user.id))?.source_id is some(source_id) {
      result.received is some(clue)
        and db.written(relay_id, source_id) is some(source)
        and clue.text == source.text
        and clue.word_list == source.word_list
        and clue.notes == source.notes
    } else {
      result.received is none
    }
  }

  Desk { received: access.received(db, user, relay_id), own: own_writing(db, user, relay_id) }
}

pub fn own_writing(db: State, user: User, relay_id: Str) -> Writing {
  Writing(access.passage(db, user, relay_id, user.id) else return Writing {})
}

export mutation save(
  user: User,
  edit db: State,
  now: Now,
  relay_id: Text,
  change: Edit<Writing>,
) -> Writing {
  claim if succeeds { result.is_saved_as(db, relay_id, user.id) }

  _ = access.open_turn(db, user, now, relay_id)
  Writing { text, word_list, notes, meaning } = change.over(own_writing(db, user, relay_id))
  db.passages.put((relay_id, user.id), Private(user.id, Passage {
    text,
    word_list,
    notes,
    meaning,
  }))

  Writing { text, word_list, notes, meaning }
}
