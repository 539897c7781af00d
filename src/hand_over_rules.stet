// The rules about who may be handed a passage, and when.
part of state

fn guard_hand_overs(before: State, after: State, edit tx: saved_state.Tx) {
  kept_nobody_is_handed_a_relative = tx.keeps_rule(
    "nobody is handed a relative of a language that they know",
    nobody_is_handed_a_relative(before, after),
  )
  proved require kept_nobody_is_handed_a_relative

  kept_nobody_disabled_is_handed_a_passage = tx.keeps_rule(
    "nobody is handed a passage while their account is disabled",
    nobody_disabled_is_handed_a_passage(before, after, tx.members),
  )
  proved require kept_nobody_disabled_is_handed_a_passage

  kept_nobody_away_is_handed_a_passage = tx.keeps_rule(
    "nobody is handed a passage while they're away for that turn",
    nobody_away_is_handed_a_passage(before, after, tx.now),
  )
  proved require kept_nobody_away_is_handed_a_passage

  kept_turns_begin_in_order = tx.keeps_rule(
    "a turn goes to a waiting player, after one that was passed on",
    turns_begin_in_order(before, after, tx.user_id, tx.now),
  )
  proved require kept_turns_begin_in_order
}

fn nobody_is_handed_a_relative(before: State, after: State) -> Bool {
  after.turns.all_changes(before.turns, (key, old_row, new_row) => {
    (relay_id, player_id) = key
    if old_row is not none { return true }
    source_id = new_row?.source_id else return true
    source = after.turns.get((relay_id, source_id)) else return false
    matching.clash(after, player_id, source.language_id) is none
  })
}

fn nobody_disabled_is_handed_a_passage(
  before: State,
  after: State,
  accounts: members.Members,
) -> Bool {
  after.turns.all_changes(before.turns, (key, old_row, new_row) => {
    old_row is not none or new_row?.source_id is none or not is_disabled(accounts, key.1)
  })
}

fn nobody_away_is_handed_a_passage(before: State, after: State, now: ChangeTime) -> Bool {
  after.turns.all_changes(before.turns, (key, old_row, new_row) => {
    old_row is not none
      or new_row?.source_id is none
      or not after.would_miss_turn(key.0, key.1, now)
  })
}

fn turns_begin_in_order(before: State, after: State, user_id: Str, now: Moment) -> Bool {
  after.turns.all_changes(before.turns, (key, old_row, new_row) => {
    (relay_id, player_id) = key
    if old_row is not none { return true }
    turn = new_row else return true
    if turn.status != :writing { return false }
    source_id = turn.source_id else return player_id == user_id and after.is_opening(key, turn)
    source = after.turns.get((relay_id, source_id)) else return false
    source.status == :passed
      and turn.number == source.number + 1
      and before.waiting.get(key)?.language_id == turn.language_id
      and not after.waiting.has(key)
      and (source_id == user_id
        or before.is_host(relay_id, user_id)
        or before.is_held_too_long(relay_id, source_id, now))
  })
}

// Whether whoever holds the passage of `source_id` has reached their deadline.
fn State.is_held_too_long(self, relay_id: Str, source_id: Str, now: Moment) -> Bool {
  @turns.all().under(relay_id).values().any(it => it.source_id == source_id and it.is_overdue(now))
}

fn State.is_opening(self, key: (Text, Text), turn: Turn) -> Bool {
  (relay_id, player_id) = key
  turn.number == 1 and @is_host(relay_id, player_id) and @is_inventor(turn.language_id, player_id)
}
