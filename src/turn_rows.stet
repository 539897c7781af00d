// The turns of a relay. A row is keyed by the relay's id, and then the player's. The rules about
// how one begins are in hand_over_rules.stet, and those about its deadline in deadline_rules.stet.
part of state

// A turn is dropped if it's given up, taken back, runs out, or is still open when the relay ends.
pub type TurnStatus = writing | passed | dropped

// The host's opening is number 1, and is the only turn with no source. Any other received the
// passage of the player `source_id`.
pub data Turn {
  number: Size,
  language_id: Text,
  source_id: Text?,
  began_at: Moment,
  status: TurnStatus = :writing,
  ended_at: Moment? = none,
  deadline: Moment? = none,
  is_reminded: Bool = false,  // of the present deadline
}

pub const reminder_lead = 24h

// The rules and the code both call this, so only its own claim would notice a mistake in it.
pub fn Turn.is_overdue(self, now: Moment) -> Bool {
  claim result == (@status == :writing and @deadline is some(due) and not (now < due))

  @status == :writing and @deadline is some(deadline) and deadline <= now
}

// It was cut short when it was already overdue.
pub fn Turn.ran_out(self) -> Bool {
  @status == :dropped and @deadline is some(deadline) and @ended_at is some(end) and deadline <= end
}

pub data TurnIndexes {
  place: store.Index<(Text, Int)>,
  language: store.Index<Text>,
  due: store.Due,
}

pub TurnIndexes is store.Indexes<(Text, Text), Turn> {
  fn add_keys(edit self, key: (Text, Text), turn: Turn) {
    // Each turn follows one that has been passed on, and no two share a place. So the chain never
    // forks, and only its last player can be writing.
    if turn.status != :dropped { @place.add_unique((key.0, turn.number)) }
    @language.add(turn.language_id)
    if turn.status == :writing and turn.deadline is some(deadline) {
      @due.add(if turn.is_reminded { deadline } else { deadline - reminder_lead })
    }
  }
}

// Returns each turn with its player's id, in the order that they began.
pub fn State.turns_in(self, relay_id: Str) -> List<(Text, Turn)> {
  claim every (player_id, turn) in result { @turns.row((relay_id, player_id)) == turn }
  claim every player_id: Text {
    if @turns.row((relay_id, player_id)) is some(turn) { result.has((player_id, turn)) }
  }

  claim every i in 0..result.size, j in 0..i {
    result[j].0 != result[i].0 and result[j].1.number <= result[i].1.number
  }

  @turns.all()
    .under(relay_id)
    .to_list()
    .map(((key, turn)) => (key.1, turn))
    .sorted_by(((_, turn)) => (turn.number, turn.status != :dropped, turn.began_at))
}

// Returns the turns that were passed on, from the opening onward.
pub fn State.passed_turns(self, relay_id: Str) -> List<(Text, Turn)> {
  claim every (player_id, turn) in result {
    @turns.row((relay_id, player_id)) == turn and turn.status == :passed
  }

  claim every player_id: Text {
    if @turns.row((relay_id, player_id)) is some(turn) and turn.status == :passed {
      result.has((player_id, turn))
    }
  }

  claim if @is_valid() {
    every i, (_, turn) in result {
      turn.number == i + 1 and turn.source_id == if i == 0 { none } else { some(result[i - 1].0) }
    }
  }

  passed = @turns_in(relay_id).filter(((_, turn)) => turn.status == :passed)
  prove if @is_valid() {
    every i in 0..passed.size, j in 0..i { passed[j].1.number < passed[i].1.number }
  }

  prove if @is_valid() {
    every i in 0..passed.size {
      passed[i].1.number == i + 1
        and passed[i].1.source_id == if i == 0 { none } else { some(passed[i - 1].0) }
    }
  } by {
    passed_turns_count_up(self, relay_id, passed, passed.size)
  }

  passed
}

// Returns the turn at the end of the chain, with its player's id.
pub fn State.latest_turn(self, relay_id: Str) -> (Text, Turn)? {
  claim if result is some((player_id, turn)) {
    @link(relay_id, player_id) == turn and @is_newest(relay_id, player_id)
  } else {
    every player_id: Text { @link(relay_id, player_id) is none }
  }

  claim if @is_valid() and @is_running(relay_id) { result is not none }

  @turns_in(relay_id).last_where(((_, turn)) => turn.status != :dropped)
}

// Returns the id of the player who is writing, if anyone is.
pub fn State.holder_of(self, relay_id: Str) -> Text? {
  claim if @is_valid() {
    every player_id: Text {
      (result == player_id) == (@turns.row((relay_id, player_id))?.status == :writing)
    }
  } by {
    only_the_newest_turn_is_open(self, relay_id)
  }

  (player_id, turn) = try @latest_turn(relay_id)
  if turn.status == :writing { player_id } else { none }
}

// ## Rules

fn guard_turns(before: State, after: State, edit tx: saved_state.Tx) {
  kept_turns_end_once = tx.keeps_rule(
    "a turn ends once, and only its player can pass it on",
    turns_end_once(before, after, tx.user_id, tx.now),
  )
  proved require kept_turns_end_once
}

fn turns_end_once(before: State, after: State, user_id: Str, now: Moment) -> Bool {
  after.turns.all_changes(before.turns, (key, old_row, new_row) => {
    (relay_id, player_id) = key
    open = old_row else return true
    ended = new_row else return false
    may_cut_short =
      before.is_host(relay_id, user_id) or after.has_ended(relay_id) or open.is_overdue(now)

    // These two fields have their own rules.
    retimed = Turn { ..open, deadline: ended.deadline, is_reminded: ended.is_reminded }
    if open.status == :writing and ended == retimed { return true }
    open.status == :writing
      and ended == Turn { ..open, status: ended.status, ended_at: ended.ended_at }
      and (player_id == user_id or (ended.status == :dropped and may_cut_short))
  })
}
