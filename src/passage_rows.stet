// What players write. A row has the key of its author's turn.
part of state

pub type ShortText = Text where it.char_count() <= 5_000, "Keep this to 5,000 characters."
pub type LongText = Text where it.char_count() <= 20_000, "Keep this to 20,000 characters."

// `text` is in the author's language, and `meaning` says the same in plain words.
pub data Passage { text: ShortText, word_list: LongText, notes: LongText, meaning: ShortText }

// ## Rules

fn guard_passages(before: State, after: State, edit tx: saved_state.Tx) {
  kept_passages_lock_when_passed_on = tx.keeps_rule(
    "only its author changes a passage, and only until it's passed on",
    passages_lock_when_passed_on(before, after, tx.user_id),
  )
  proved require kept_passages_lock_when_passed_on
}

fn passages_lock_when_passed_on(before: State, after: State, user_id: Str) -> Bool {
  after.passages.all_changes(before.passages, (key, _, new_row) => {
    key.1 == user_id and new_row?.owner == user_id and before.turns.get(key)?.status == :writing
  })
}
