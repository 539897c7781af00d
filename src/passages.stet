// A player's desk: the passage that they received, and the one that they write.
import calls { Edit }
import server/backend { User }
import server/private_rows { Private }
import ./access { Clue }
import ./state { LongText, Passage, ShortText, State }

pub type WordList = LongText

// A passage as its author sees it. While it's a draft, any part may be blank.
pub data Writing {
  text: ShortText = "",
  word_list: WordList = "",
  notes: LongText = "",
  meaning: ShortText = "",
}

// `received` is none for the host, and for someone who hasn't had a turn.
pub data Desk { received: Clue?, own: Writing }

pub fn Writing.new(passage: Passage) -> Writing {
  Passage { text, word_list, notes, meaning } = passage
  Writing { text, word_list, notes, meaning }
}

export query desk(user: User, db: State, relay_id: Text) -> Desk {
  Desk { received: access.received(db, user, relay_id), own: own_writing(db, user, relay_id) }
}

pub fn own_writing(db: State, user: User, relay_id: Str) -> Writing {
  Writing(access.passage(db, user, relay_id, user.id) else return Writing {})
}

export mutation save(user: User, edit db: State, relay_id: Text, change: Edit<Writing>) -> Writing {
  _ = access.open_turn(db, user, relay_id)
  Writing { text, word_list, notes, meaning } = change.over(own_writing(db, user, relay_id))
  db.passages.put((relay_id, user.id), Private(user.id, Passage {
    text,
    word_list,
    notes,
    meaning,
  }))

  Writing { text, word_list, notes, meaning }
}
