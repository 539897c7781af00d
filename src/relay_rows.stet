// The rows of a relay, and the rules about how they change. A player's rows are keyed by the
// relay's id and then their own.
part of state

pub type TurnDays = Int where 2 <= it <= 30, "Enter 2 to 30 whole days, or leave this blank."

pub data Relay {
  title: Title,
  about: Blurb = "",
  host_id: Text,
  began_at: Moment,
  ended_at: Moment? = none,
  turn_days: TurnDays? = none,
}

// Returns the deadline of a turn that's handed over at `now`.
pub fn Relay.deadline_from(self, now: ChangeTime) -> Moment? {
  claim result?.micros() == @turn_days.map(days => now.micros() + days * 86_400_000_000)

  now + 24h * (try @turn_days)
}

// A player who is waiting for a turn, and the language that they'll write in.
pub data Entrant { language_id: Text, joined_at: Moment }

// A turn is dropped if it's given up, taken back, runs out, or is still open when the relay ends.
pub type TurnStatus = writing | passed | dropped

// The host's opening is number 1, and is the only turn with no source. Any other received the
// passage of the player `source_id`.
pub data Turn {
  number: Size,
  language_id: Text,
  source_id: Text?,
  began_at: Moment,
  status: TurnStatus = :writing,
  ended_at: Moment? = none,
  deadline: Moment? = none,
  is_reminded: Bool = false,  // of the present deadline
}

pub const reminder_lead = 24h

// The rules and the code both call this, so only its own claim would notice a mistake in it.
pub fn Turn.is_overdue(self, now: Moment) -> Bool {
  claim result == (@status == :writing and @deadline is some(due) and not (now < due))

  @status == :writing and @deadline is some(deadline) and deadline <= now
}

// It was cut short when it was already overdue.
pub fn Turn.ran_out(self) -> Bool {
  @status == :dropped and @deadline is some(deadline) and @ended_at is some(end) and deadline <= end
}

pub type ShortText = Text where it.char_count() <= 5_000, "Keep this to 5,000 characters."
pub type LongText = Text where it.char_count() <= 20_000, "Keep this to 20,000 characters."

// `text` is in the author's language, and `meaning` says the same in plain words.
pub data Passage { text: ShortText, word_list: LongText, notes: LongText, meaning: ShortText }

pub data RelayIndexes {
  running_by_host: store.Index<Text>,
  began_by_host: store.Index<(Text, Moment)>,
  ended: store.Index<Moment>,
}

pub RelayIndexes is store.Indexes<Text, Relay> {
  fn add_keys(edit self, _id: Text, relay: Relay) {
    @began_by_host.add((relay.host_id, relay.began_at))
    if relay.ended_at is some(time) {
      @ended.add(time)
    } else {
      @running_by_host.add(relay.host_id)
    }
  }
}

pub data EntrantIndexes { language: store.Index<Text>, player: store.Index<Text> }

pub EntrantIndexes is store.Indexes<(Text, Text), Entrant> {
  fn add_keys(edit self, key: (Text, Text), entrant: Entrant) {
    @player.add(key.1)
    @language.add(entrant.language_id)
  }
}

pub data TurnIndexes {
  place: store.Index<(Text, Int)>,
  language: store.Index<Text>,
  due: store.Due,
}

pub TurnIndexes is store.Indexes<(Text, Text), Turn> {
  fn add_keys(edit self, key: (Text, Text), turn: Turn) {
    // Each turn follows one that has been passed on, and no two share a place. So the chain never
    // forks, and only its last player can be writing.
    if turn.status != :dropped { @place.add_unique((key.0, turn.number)) }
    @language.add(turn.language_id)
    if turn.status == :writing and turn.deadline is some(deadline) {
      @due.add(if turn.is_reminded { deadline } else { deadline - reminder_lead })
    }
  }
}

pub const max_starts_a_day = 20

// Counts the relays that a host has started in the last 24 hours, whether or not they've ended.
pub fn State.recent_starts(self, host_id: Str, now: Moment) -> Int {
  @relays.all_by(it => it.began_by_host).under(host_id).after((host_id, now - 24h)).count()
}

// Returns each turn with its player's id, in the order that they began.
pub fn State.turns_in(self, relay_id: Str) -> List<(Text, Turn)> {
  claim every (player_id, turn) in result { @turns.row((relay_id, player_id)) == turn }
  claim every player_id: Text {
    if @turns.row((relay_id, player_id)) is some(turn) { result.has((player_id, turn)) }
  }

  claim every i in 0..result.size, j in 0..i {
    result[j].0 != result[i].0 and result[j].1.number <= result[i].1.number
  }

  @turns.all()
    .under(relay_id)
    .to_list()
    .map(((key, turn)) => (key.1, turn))
    .sorted_by(((_, turn)) => (turn.number, turn.status != :dropped, turn.began_at))
}

// Returns the turns that were passed on, from the opening onward.
pub fn State.passed_turns(self, relay_id: Str) -> List<(Text, Turn)> {
  claim every (player_id, turn) in result {
    @turns.row((relay_id, player_id)) == turn and turn.status == :passed
  }

  claim every player_id: Text {
    if @turns.row((relay_id, player_id)) is some(turn) and turn.status == :passed {
      result.has((player_id, turn))
    }
  }

  claim if @is_valid() {
    every i, (_, turn) in result {
      turn.number == i + 1 and turn.source_id == if i == 0 { none } else { some(result[i - 1].0) }
    }
  }

  passed = @turns_in(relay_id).filter(((_, turn)) => turn.status == :passed)
  prove if @is_valid() {
    every i in 0..passed.size, j in 0..i { passed[j].1.number < passed[i].1.number }
  }

  prove if @is_valid() {
    every i in 0..passed.size {
      passed[i].1.number == i + 1
        and passed[i].1.source_id == if i == 0 { none } else { some(passed[i - 1].0) }
    }
  } by {
    passed_turns_count_up(self, relay_id, passed, passed.size)
  }

  passed
}

// Returns the turn at the end of the chain, with its player's id.
pub fn State.latest_turn(self, relay_id: Str) -> (Text, Turn)? {
  claim if result is some((player_id, turn)) {
    @link(relay_id, player_id) == turn and @is_newest(relay_id, player_id)
  } else {
    every player_id: Text { @link(relay_id, player_id) is none }
  }

  claim if @is_valid() and @is_running(relay_id) { result is not none }

  @turns_in(relay_id).last_where(((_, turn)) => turn.status != :dropped)
}

// Returns the id of the player who is writing, if anyone is.
pub fn State.holder_of(self, relay_id: Str) -> Text? {
  claim if @is_valid() {
    every player_id: Text {
      (result == player_id) == (@turns.row((relay_id, player_id))?.status == :writing)
    }
  } by {
    only_the_newest_turn_is_open(self, relay_id)
  }

  (player_id, turn) = try @latest_turn(relay_id)
  if turn.status == :writing { player_id } else { none }
}

// Returns each waiting player with their id, longest wait first.
pub fn State.queue_of(self, relay_id: Str) -> List<(Text, Entrant)> {
  claim every (player_id, entrant) in result { @waiting.row((relay_id, player_id)) == entrant }
  claim every player_id: Text {
    if @waiting.row((relay_id, player_id)) is some(entrant) { result.has((player_id, entrant)) }
  }

  claim every i in 0..result.size, j in 0..i {
    result[j].0 != result[i].0 and result[j].1.joined_at <= result[i].1.joined_at
  }

  @waiting.all()
    .under(relay_id)
    .to_list()
    .map(((key, entrant)) => (key.1, entrant))
    .sorted_by(((_, entrant)) => entrant.joined_at)
}

// The rules and the code both call these, so only their own claims would notice a mistake in them.
pub fn State.has_ended(self, relay_id: Str) -> Bool {
  claim result == (@relays.row(relay_id) is some(relay) and relay.ended_at is not none)

  @relays.get(relay_id)?.ended_at is not none
}

pub fn State.is_inventor(self, language_id: Str, player_id: Str) -> Bool {
  claim result
    == (@languages.row(language_id) is some(row)
      and row.is_invention
      and row.keeper_id == player_id)

  @languages.get(language_id) is some(language) and language.is_invention_of(player_id)
}

// ## Rules
// `State.rules` gives each of these its name. `was` is none for a row that's being added, and `now`
// for one that's being removed.

fn State.is_host(self, relay_id: Str, player_id: Str) -> Bool {
  @relays.get(relay_id) is some(relay) and relay.host_id == player_id
}

// Whether the change is made by staff, while this player is disabled.
fn stands_in_for(tx: saved_state.Tx, player_id: Str) -> Bool {
  tx.role >= Role.staff.rank() and is_disabled(tx.members, player_id)
}

fn only_hosts_change_relays(before: State, after: State, tx: saved_state.Tx) -> Bool {
  after.relays.all_changes(before.relays, (id, was, now) => {
    if was is some(relay)
        and now == Relay { ..relay, ended_at: tx.now }
        and stands_in_for(tx, relay.host_id) {
      return true
    }

    after.is_host(id, tx.user_id) and (was is none or before.is_host(id, tx.user_id))
  })
}

fn starts_are_within_the_limit(before: State, after: State, time: Moment) -> Bool {
  after.relays.all_changes(before.relays, (_, was, now) => {
    relay = now else return true
    if was is some(earlier) { return relay.began_at == earlier.began_at }
    relay.began_at == time
      and before.recent_starts(relay.host_id, time) < max_starts_a_day
      and after.relays.size() == before.relays.size() + 1
  })
}

fn ended_relays_are_fixed(before: State, after: State) -> Bool {
  after.relays.all_changes(before.relays, (id, _, _) => not before.has_ended(id))
    and after.waiting.all_changes(before.waiting, (key, _, _) => not before.has_ended(key.0))
    and after.turns.all_changes(before.turns, (key, _, _) => not before.has_ended(key.0))
    and after.passages.all_changes(before.passages, (key, _, _) => not before.has_ended(key.0))
}

fn players_sign_themselves_up(before: State, after: State, tx: saved_state.Tx) -> Bool {
  user_id = tx.user_id
  after.waiting.all_changes(before.waiting, (key, _, now) => {
    (relay_id, player_id) = key
    if now is some(entrant) {
      player_id == user_id
        and after.is_inventor(entrant.language_id, player_id)
        and not after.turns.has(key)
    } else {
      player_id == user_id
        or before.is_host(relay_id, user_id)
        or after.turns.has(key)
        or stands_in_for(tx, player_id)
        or (user_id == "" and is_disabled(tx.members, player_id))  // as the server starts
    }
  })
}

fn queues_fit_the_planner(before: State, after: State) -> Bool {
  after.waiting.all_changes(before.waiting, (key, was, _) => {
    was is not none or after.waiting.count_under(key.0) <= planner.max_players
  })
}

fn nobody_is_handed_a_relative(before: State, after: State) -> Bool {
  after.turns.all_changes(before.turns, (key, was, now) => {
    (relay_id, player_id) = key
    if was is not none { return true }
    source_id = now?.source_id else return true
    source = after.turns.get((relay_id, source_id)) else return false
    matching.clash(after, player_id, source.language_id) is none
  })
}

fn nobody_disabled_is_handed_a_passage(
  before: State,
  after: State,
  accounts: members.Members,
) -> Bool {
  after.turns.all_changes(before.turns, (key, was, now) => {
    was is not none or now?.source_id is none or not is_disabled(accounts, key.1)
  })
}

fn turns_begin_in_order(before: State, after: State, user_id: Str, time: Moment) -> Bool {
  after.turns.all_changes(before.turns, (key, was, now) => {
    (relay_id, player_id) = key
    if was is not none { return true }
    turn = now else return true
    if turn.status != :writing { return false }
    source_id = turn.source_id else return player_id == user_id and after.is_opening(key, turn)
    source = after.turns.get((relay_id, source_id)) else return false
    source.status == :passed
      and turn.number == source.number + 1
      and before.waiting.get(key)?.language_id == turn.language_id
      and not after.waiting.has(key)
      and (source_id == user_id
        or before.is_host(relay_id, user_id)
        or before.is_held_too_long(relay_id, source_id, time))
  })
}

// Whether whoever holds the passage of `source_id` has reached their deadline.
fn State.is_held_too_long(self, relay_id: Str, source_id: Str, time: Moment) -> Bool {
  @turns.all().under(relay_id).values().any(it => it.source_id == source_id and it.is_overdue(time))
}

fn State.is_opening(self, key: (Text, Text), turn: Turn) -> Bool {
  (relay_id, player_id) = key
  turn.number == 1 and @is_host(relay_id, player_id) and @is_inventor(turn.language_id, player_id)
}

fn turns_end_once(before: State, after: State, user_id: Str, time: Moment) -> Bool {
  after.turns.all_changes(before.turns, (key, was, now) => {
    (relay_id, player_id) = key
    open = was else return true
    ended = now else return false
    may_cut_short =
      before.is_host(relay_id, user_id) or after.has_ended(relay_id) or open.is_overdue(time)

    // These two fields have their own rules.
    retimed = Turn { ..open, deadline: ended.deadline, is_reminded: ended.is_reminded }
    if open.status == :writing and ended == retimed { return true }
    open.status == :writing
      and ended == Turn { ..open, status: ended.status, ended_at: ended.ended_at }
      and (player_id == user_id or (ended.status == :dropped and may_cut_short))
  })
}

fn passages_lock_when_passed_on(before: State, after: State, user_id: Str) -> Bool {
  after.passages.all_changes(before.passages, (key, _, now) => {
    key.1 == user_id and now?.owner == user_id and before.turns.get(key)?.status == :writing
  })
}

fn deadlines_follow_the_turn_length(before: State, after: State, time: ChangeTime) -> Bool {
  after.turns.all_changes(before.turns, (key, was, now) => {
    if was is not none { return true }
    turn = now else return true
    if turn.source_id is none { return turn.deadline is none }
    turn.deadline == before.relays.get(key.0)?.deadline_from(time)
  })
}

fn only_hosts_extend_deadlines(before: State, after: State, user_id: Str, time: Moment) -> Bool {
  after.turns.all_changes(before.turns, (key, was, now) => {
    if was is none or now?.deadline == was?.deadline { return true }
    earlier = was?.deadline else return false
    later = now?.deadline else return false
    time < earlier < later and before.is_host(key.0, user_id)
  })
}

fn each_deadline_has_one_reminder(before: State, after: State, time: Moment) -> Bool {
  after.turns.all_changes(before.turns, (_, was, now) => {
    turn = now else return true
    deadline = turn.deadline else return true
    if was?.deadline != deadline { return not turn.is_reminded }
    was?.is_reminded == turn.is_reminded
      or if turn.is_reminded { deadline - 24h <= time < deadline } else { time < deadline - 24h }
  })
}

fn late_turns_are_fixed(before: State, after: State, time: Moment) -> Bool {
  after.turns.all_changes(before.turns, (_, was, now) => {
    was?.is_overdue(time) != true or now?.status == :dropped
  })
    and after.passages.all_changes(before.passages, (key, _, _) => {
      before.turns.get(key)?.is_overdue(time) != true
    })
}

fn no_turn_runs_out_early(before: State, after: State, time: Moment) -> Bool {
  after.turns.all_changes(before.turns, (_, was, now) => {
    now?.ran_out() != true or was?.is_overdue(time) == true
  })
}
