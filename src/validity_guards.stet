// Tests at run time of what validity.stet says. `State.invariants` gives each guard its name, and
// their claims say that none refuses valid rows.
part of state

// ## On each change

fn openings_are_kept(before: State, after: State) -> Bool {
  claim if after.is_valid() { result }

  after.relays.all_changes(before.relays, (id, _, _) => after.has_opening(id))
    and after.turns.all_changes(before.turns, (key, _, _) => after.has_opening(key.0))
}

fn State.has_opening(self, relay_id: Str) -> Bool {
  relay = @relays.get(relay_id) else return true
  opening = @turns.get((relay_id, relay.host_id)) else return false
  opening.source_id is none and (opening.status != :dropped or relay.ended_at is not none)
}

fn no_turn_outlives_its_relay(before: State, after: State) -> Bool {
  claim if after.is_valid() { result }

  after.turns.all_changes(before.turns, (key, _, _) => after.is_running_if_open(key))
    and after.relays.all_changes(before.relays, (id, _, _) => {
      after.turns.all().under(id).keys().all(key => after.is_running_if_open(key))
    })
}

fn State.is_running_if_open(self, key: (Text, Text)) -> Bool {
  turn = @turns.get(key) else return true
  relay = @relays.get(key.0) else return false
  turn.status != :writing or relay.ended_at is none
}

fn passed_passages_are_finished(before: State, after: State) -> Bool {
  claim if after.is_valid() { result }

  after.turns.all_changes(before.turns, (key, _, _) => after.is_finished_if_passed(key))
    and after.passages.all_changes(before.passages, (key, _, _) => after.is_finished_if_passed(key))
}

fn State.is_finished_if_passed(self, key: (Text, Text)) -> Bool {
  if @turns.get(key)?.status != :passed { return true }
  stored = @passages.get(key) else return false
  passage = stored.read(private_rows.read_as(stored.owner)) else return false
  not (passage.text.is_blank() or passage.meaning.is_blank() or passage.word_list.is_blank())
}

// ## At a start

// Reads every row, so it's only for a start, when `before` is empty.
fn starts_valid(before: State, after: State) -> Bool {
  claim result == (not before.is_empty() or after.is_valid())

  not before.is_empty()
    or (after.has_valid_relays()
      and after.has_valid_turns()
      and after.has_valid_passages()
      and after.has_valid_queues()
      and after.has_valid_languages()
      and after.lists_its_languages())
}

fn State.is_empty(self) -> Bool {
  @relays.size() == 0 and @turns.size() == 0 and @passages.size() == 0 and @languages.size() == 0
}

fn State.has_valid_languages(self) -> Bool {
  claim result == (kinship.has_no_loop(@languages) and @inventions_are_known())

  kinship.is_free_of_loops(@languages) and @languages.all().keys().all(id => @inventor_knows(id))
}

fn State.lists_its_languages(self) -> Bool {
  claim result == @languages_in_use_are_listed()

  @languages.all().values().all(it => @languages.has(it.parent_id else return true))
    and @known.all().keys().all(key => @languages.has(key.1))
    and @waiting.all().values().all(it => @languages.has(it.language_id))
    and @turns.all().values().all(it => @languages.has(it.language_id))
}

fn State.has_valid_relays(self) -> Bool {
  claim result == @relays_keep_their_openings()

  @relays.all().keys().all(id => @has_opening(id))
}

fn State.has_valid_passages(self) -> Bool {
  claim result == @authors_own_their_passages()

  @passages.all().keys().all(key => @passages.get(key)?.owner == key.1)
}

fn State.has_valid_queues(self) -> Bool {
  claim result == @waiting_players_have_no_turn()

  @waiting.all().keys().all(key => @relays.has(key.0) and not @turns.has(key))
}

fn State.has_valid_turns(self) -> Bool {
  claim result
    == (@turns_follow_their_sources()
      and @chains_never_fork()
      and @open_turns_are_in_running_relays()
      and @passed_turns_have_passages())

  keys = @turns.all().keys()
  keys.all(key => @follows_its_source(key))
    and keys.all(key => @is_alone_in_its_place(key))
    and keys.all(key => @is_running_if_open(key))
    and keys.all(key => @is_finished_if_passed(key))
}

fn State.follows_its_source(self, key: (Text, Text)) -> Bool {
  (relay_id, player_id) = key
  turn = @turns.get(key) else return true
  source_id = turn.source_id else return turn.number == 1 and @is_host(relay_id, player_id)
  source = @turns.get((relay_id, source_id)) else return false
  source.status == :passed and turn.number == source.number + 1 and turn.number > 1
}

fn State.is_alone_in_its_place(self, key: (Text, Text)) -> Bool {
  claim result == every other_id: Text {
    if @link(key.0, key.1) is some(turn) and @link(key.0, other_id) is some(other) {
      other.number != turn.number or other_id == key.1
    }
  }

  turn = @turns.get(key) else return true
  if turn.status == :dropped { return true }
  @turns.all_with_key(it => it.place, (key.0, turn.number)).keys().all(it => it == key)
}
