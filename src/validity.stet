// What's true of the saved rows at every moment. The spec functions say it for the proofs, which
// rest on `is_valid`. The guards below them test it, on each change and on a release's first start.
part of state

pub spec fn State.is_valid(self) -> Bool {
  @relays_keep_their_openings()
    and @turns_follow_their_sources()
    and @chains_never_fork()
    and @open_turns_are_in_running_relays()
    and @passed_turns_have_passages()
    and @authors_own_their_passages()
    and @waiting_players_have_no_turn()
    and kinship.has_no_loop(@languages)
    and @inventions_are_known()
    and @languages_in_use_are_listed()
}

pub proof fn new_state_is_valid() { claim State {}.is_valid() }

// Ending a relay may cut its opening short, but nothing else does.
pub spec fn State.relays_keep_their_openings(self) -> Bool {
  every relay_id: Text {
    if @relays.row(relay_id) is some(relay) {
      @turns.row((relay_id, relay.host_id)) is some(opening)
        and opening.source_id is none
        and (opening.status != :dropped or relay.ended_at is not none)
    }
  }
}

pub spec fn State.turns_follow_their_sources(self) -> Bool {
  every key: (Text, Text) {
    if @turns.row(key) is some(turn) {
      if turn.source_id is some(source_id) {
        @turns.row((key.0, source_id)) is some(source)
          and source.status == :passed
          and turn.number == source.number + 1
          and turn.number > 1
      } else {
        turn.number == 1 and @relays.row(key.0)?.host_id == key.1
      }
    }
  }
}

// Returns a player's turn, unless it was dropped.
pub spec fn State.link(self, relay_id: Text, player_id: Text) -> Turn? {
  turn = try @turns.row((relay_id, player_id))
  if turn.status == :dropped { none } else { turn }
}

pub spec fn State.chains_never_fork(self) -> Bool {
  every relay_id: Text, first_id: Text, second_id: Text {
    if @link(relay_id, first_id) is some(first) and @link(relay_id, second_id) is some(second) {
      first.number != second.number or first_id == second_id
    }
  }
}

pub spec fn State.open_turns_are_in_running_relays(self) -> Bool {
  every key: (Text, Text) {
    if @turns.row(key) is some(turn) {
      @relays.row(key.0) is some(relay) and (turn.status != :writing or relay.ended_at is none)
    }
  }
}

// What a player has written in a relay. Only claims can call this.
pub spec fn State.written(self, relay_id: Text, author_id: Text) -> Passage? {
  stored = try @passages.row((relay_id, author_id))
  stored.read(private_rows.read_as(stored.owner))
}

pub spec fn State.passed_turns_have_passages(self) -> Bool {
  every key: (Text, Text) {
    if @turns.row(key)?.status == :passed {
      @written(key.0, key.1) is some(passage)
        and not passage.text.is_blank()
        and not passage.meaning.is_blank()
        and not passage.word_list.is_blank()
    }
  }
}

pub spec fn State.authors_own_their_passages(self) -> Bool {
  every key: (Text, Text) {
    if @passages.row(key) is some(stored) { stored.owner == key.1 }
  }
}

pub spec fn State.waiting_players_have_no_turn(self) -> Bool {
  every key: (Text, Text) {
    if @waiting.row(key) is not none { @relays.row(key.0) is not none and @turns.row(key) is none }
  }
}

pub spec fn State.inventions_are_known(self) -> Bool {
  every id: Text {
    if @languages.row(id) is some(language) and language.is_invention {
      @known.row((language.keeper_id, id)) is not none
    }
  }
}

pub spec fn State.is_listed(self, language_id: Text) -> Bool {
  @languages.row(language_id) is not none
}

pub spec fn State.languages_in_use_are_listed(self) -> Bool {
  (every id: Text {
    if @languages.row(id)?.parent_id is some(parent_id) { @is_listed(parent_id) }
  })
    and (every key: (Text, Text) {
      if @known.row(key) is not none { @is_listed(key.1) }
    })
    and (every key: (Text, Text) {
      if @waiting.row(key) is some(entrant) { @is_listed(entrant.language_id) }
    })
    and (every key: (Text, Text) {
      if @turns.row(key) is some(turn) { @is_listed(turn.language_id) }
    })
}

// ## What follows from those

pub spec fn State.is_running(self, relay_id: Text) -> Bool {
  @relays.row(relay_id) is some(relay) and relay.ended_at is none
}

// Whether a player's turn is at the end of the chain.
pub spec fn State.is_newest(self, relay_id: Text, player_id: Text) -> Bool {
  @link(relay_id, player_id) is some(turn) and every other_id: Text {
    if @link(relay_id, other_id) is some(other) { other.number <= turn.number }
  }
}

pub proof fn only_the_newest_turn_is_open(db: State, relay_id: Text) {
  claim if db.is_valid() {
    every player_id: Text {
      if db.link(relay_id, player_id)?.status == :writing { db.is_newest(relay_id, player_id) }
    }
  }

  if not db.is_valid() { return }
  prove every player_id: Text, other_id: Text {
    if db.link(relay_id, player_id) is some(turn)
        and db.link(relay_id, other_id) is some(other)
        and turn.number < other.number {
      turn.status == :passed
    }
  } by {
    chain_has_no_gap(db, relay_id, other_id, db.link(relay_id, player_id)?.number else 0)
  }
}

// A turn's source is in the list and is one place earlier, so the numbers have no gap.
proof fn passed_turns_count_up(db: State, relay_id: Text, passed: [(Text, Turn)], count: Size) {
  require db.turns_follow_their_sources() and count <= passed.size
  require every (player_id, turn) in passed { db.turns.row((relay_id, player_id)) == turn }
  require every player_id: Text {
    if db.turns.row((relay_id, player_id)) is some(turn) and turn.status == :passed {
      passed.has((player_id, turn))
    }
  }

  require every i in 0..passed.size, j in 0..i { passed[j].1.number < passed[i].1.number }
  claim every i in 0..count {
    passed[i].1.number == i + 1
      and passed[i].1.source_id == if i == 0 { none } else { some(passed[i - 1].0) }
  }

  if count == 0 { return }
  passed_turns_count_up(db, relay_id, passed, count - 1)
  (player_id, turn) = passed[count - 1]
  prove db.turns.row((relay_id, player_id)) == turn
  prove count == 1 or passed[count - 2].1.number < turn.number
  source_id = turn.source_id else return
  source = db.turns.row((relay_id, source_id)) else return
  prove passed.has((source_id, source))
  at = passed.find((source_id, source)) else return
  prove at == count - 2
}

// What the player who holds the text was handed is the newest passage that was passed on.
pub proof fn the_holder_has_the_newest_passage(
  db: State,
  relay_id: Text,
  holder_id: Text,
  other_id: Text,
) {
  require db.is_valid()
  claim if db.link(relay_id, holder_id) is some(turn)
      and turn.status == :writing
      and db.link(relay_id, other_id) is some(other)
      and other_id != holder_id {
    other.status == :passed
      and turn.source_id is some(source_id)
      and db.link(relay_id, source_id) is some(source)
      and (other_id == source_id or other.number < source.number)
  }

  only_the_newest_turn_is_open(db, relay_id)
}

// Every place before a turn's is held by one that was passed on.
pub proof fn chain_has_no_gap(db: State, relay_id: Text, player_id: Text, number: Size) {
  require db.turns_follow_their_sources()
  require db.turns.row((relay_id, player_id)) is some(turn) and 1 <= number < turn.number
  decreases db.turns.row((relay_id, player_id))?.number else 0
  claim any earlier_id: Text {
    db.link(relay_id, earlier_id) is some(earlier)
      and earlier.number == number
      and earlier.status == :passed
  }

  turn = db.turns.row((relay_id, player_id)) else return
  source_id = turn.source_id else return
  if number < turn.number - 1 { chain_has_no_gap(db, relay_id, source_id, number) }
}

// ## Guards
// `State.invariants` gives each of these its name. Their claims say that none refuses valid rows.

fn openings_are_kept(before: State, after: State) -> Bool {
  claim if after.is_valid() { result }

  after.relays.all_changes(before.relays, (id, _, _) => after.has_opening(id))
    and after.turns.all_changes(before.turns, (key, _, _) => after.has_opening(key.0))
}

fn State.has_opening(self, relay_id: Str) -> Bool {
  relay = @relays.get(relay_id) else return true
  opening = @turns.get((relay_id, relay.host_id)) else return false
  opening.source_id is none and (opening.status != :dropped or relay.ended_at is not none)
}

fn no_turn_outlives_its_relay(before: State, after: State) -> Bool {
  claim if after.is_valid() { result }

  after.turns.all_changes(before.turns, (key, _, _) => after.is_running_if_open(key))
    and after.relays.all_changes(before.relays, (id, _, _) => {
      after.turns.all().under(id).keys().all(key => after.is_running_if_open(key))
    })
}

fn State.is_running_if_open(self, key: (Text, Text)) -> Bool {
  turn = @turns.get(key) else return true
  relay = @relays.get(key.0) else return false
  turn.status != :writing or relay.ended_at is none
}

fn passed_passages_are_finished(before: State, after: State) -> Bool {
  claim if after.is_valid() { result }

  after.turns.all_changes(before.turns, (key, _, _) => after.is_finished_if_passed(key))
    and after.passages.all_changes(before.passages, (key, _, _) => after.is_finished_if_passed(key))
}

fn State.is_finished_if_passed(self, key: (Text, Text)) -> Bool {
  if @turns.get(key)?.status != :passed { return true }
  stored = @passages.get(key) else return false
  passage = stored.read(private_rows.read_as(stored.owner)) else return false
  not (passage.text.is_blank() or passage.meaning.is_blank() or passage.word_list.is_blank())
}

// Reads every row, so it's only for a start, when `before` is empty.
fn starts_valid(before: State, after: State) -> Bool {
  claim result == (not before.is_empty() or after.is_valid())

  not before.is_empty()
    or (after.has_valid_relays()
      and after.has_valid_turns()
      and after.has_valid_passages()
      and after.has_valid_queues()
      and after.has_valid_languages()
      and after.lists_its_languages())
}

fn State.is_empty(self) -> Bool {
  @relays.size() == 0 and @turns.size() == 0 and @passages.size() == 0 and @languages.size() == 0
}

fn State.has_valid_languages(self) -> Bool {
  claim result == (kinship.has_no_loop(@languages) and @inventions_are_known())

  ids = @languages.all().keys()
  ids.all(id => not @is_own_ancestor(id)) and ids.all(id => @inventor_knows(id))
}

fn State.is_own_ancestor(self, id: Text) -> Bool {
  claim result
    == (kinship.parent_of(@languages, id) is some(parent_id)
      and kinship.descends_from(@languages, parent_id, id))

  parent_id = @languages.get(id)?.parent_id else return false
  kinship.lineage(@languages, parent_id).has(id)
}

fn State.lists_its_languages(self) -> Bool {
  claim result == @languages_in_use_are_listed()

  @languages.all().values().all(it => @languages.has(it.parent_id else return true))
    and @known.all().keys().all(key => @languages.has(key.1))
    and @waiting.all().values().all(it => @languages.has(it.language_id))
    and @turns.all().values().all(it => @languages.has(it.language_id))
}

fn State.has_valid_relays(self) -> Bool {
  claim result == @relays_keep_their_openings()

  @relays.all().keys().all(id => @has_opening(id))
}

fn State.has_valid_passages(self) -> Bool {
  claim result == @authors_own_their_passages()

  @passages.all().keys().all(key => @passages.get(key)?.owner == key.1)
}

fn State.has_valid_queues(self) -> Bool {
  claim result == @waiting_players_have_no_turn()

  @waiting.all().keys().all(key => @relays.has(key.0) and not @turns.has(key))
}

fn State.has_valid_turns(self) -> Bool {
  claim result
    == (@turns_follow_their_sources()
      and @chains_never_fork()
      and @open_turns_are_in_running_relays()
      and @passed_turns_have_passages())

  keys = @turns.all().keys()
  keys.all(key => @follows_its_source(key))
    and keys.all(key => @is_alone_in_its_place(key))
    and keys.all(key => @is_running_if_open(key))
    and keys.all(key => @is_finished_if_passed(key))
}

fn State.follows_its_source(self, key: (Text, Text)) -> Bool {
  (relay_id, player_id) = key
  turn = @turns.get(key) else return true
  source_id = turn.source_id else return turn.number == 1 and @is_host(relay_id, player_id)
  source = @turns.get((relay_id, source_id)) else return false
  source.status == :passed and turn.number == source.number + 1 and turn.number > 1
}

fn State.is_alone_in_its_place(self, key: (Text, Text)) -> Bool {
  claim result == every other_id: Text {
    if @link(key.0, key.1) is some(turn) and @link(key.0, other_id) is some(other) {
      other.number != turn.number or other_id == key.1
    }
  }

  turn = @turns.get(key) else return true
  if turn.status == :dropped { return true }
  @turns.all_with_key(it => it.place, (key.0, turn.number)).keys().all(it => it == key)
}
