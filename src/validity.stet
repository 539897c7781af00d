// What's true of the saved rows at every moment. state.stet has it proved that no change spoils
// this, and that no release starts without it. So a query's claims may rest on `is_valid`.
part of state

pub spec fn State.is_valid(self) -> Bool {
  @relays_keep_their_openings()
    and @turns_follow_their_sources()
    and @chains_never_fork()
    and @open_turns_are_in_running_relays()
    and @passed_turns_have_passages()
    and @authors_own_their_passages()
    and @waiting_players_have_no_turn()
    and kinship.has_no_loop(@languages)
    and @inventions_are_known()
    and @languages_in_use_are_listed()
}

pub proof fn new_state_is_valid() { claim State {}.is_valid() }

// Ending a relay may cut its opening short, but nothing else does.
pub spec fn State.relays_keep_their_openings(self) -> Bool {
  every relay_id: Text {
    if @relays.row(relay_id) is some(relay) {
      @turns.row((relay_id, relay.host_id)) is some(opening)
        and opening.source_id is none
        and (opening.status != :dropped or relay.ended_at is not none)
    }
  }
}

pub spec fn State.turns_follow_their_sources(self) -> Bool {
  every key: (Text, Text) {
    if @turns.row(key) is some(turn) {
      if turn.source_id is some(source_id) {
        @turns.row((key.0, source_id)) is some(source)
          and source.status == :passed
          and turn.number == source.number + 1
          and turn.number > 1
      } else {
        turn.number == 1 and @relays.row(key.0)?.host_id == key.1
      }
    }
  }
}

// Returns a player's turn, unless it was dropped.
pub spec fn State.link(self, relay_id: Text, player_id: Text) -> Turn? {
  turn = try @turns.row((relay_id, player_id))
  if turn.status == :dropped { none } else { turn }
}

pub spec fn State.chains_never_fork(self) -> Bool {
  every relay_id: Text, first_id: Text, second_id: Text {
    if @link(relay_id, first_id) is some(first) and @link(relay_id, second_id) is some(second) {
      first.number != second.number or first_id == second_id
    }
  }
}

pub spec fn State.open_turns_are_in_running_relays(self) -> Bool {
  every key: (Text, Text) {
    if @turns.row(key) is some(turn) {
      @relays.row(key.0) is some(relay) and (turn.status != :writing or relay.ended_at is none)
    }
  }
}

// What a player has written in a relay. Only claims can call this.
pub spec fn State.written(self, relay_id: Text, author_id: Text) -> Passage? {
  stored = try @passages.row((relay_id, author_id))
  stored.read(private_rows.read_as(stored.owner))
}

pub spec fn State.passed_turns_have_passages(self) -> Bool {
  every key: (Text, Text) {
    if @turns.row(key)?.status == :passed {
      @written(key.0, key.1) is some(passage)
        and not passage.text.is_blank()
        and not passage.meaning.is_blank()
        and not passage.word_list.is_blank()
    }
  }
}

pub spec fn State.authors_own_their_passages(self) -> Bool {
  every key: (Text, Text) {
    if @passages.row(key) is some(stored) { stored.owner == key.1 }
  }
}

pub spec fn State.waiting_players_have_no_turn(self) -> Bool {
  every key: (Text, Text) {
    if @waiting.row(key) is not none { @relays.row(key.0) is not none and @turns.row(key) is none }
  }
}

pub spec fn State.inventions_are_known(self) -> Bool {
  every id: Text {
    if @languages.row(id) is some(language) and language.is_invention {
      @known.row((language.keeper_id, id)) is not none
    }
  }
}

pub spec fn State.is_listed(self, language_id: Text) -> Bool {
  @languages.row(language_id) is not none
}

pub spec fn State.languages_in_use_are_listed(self) -> Bool {
  (every id: Text {
    if @languages.row(id)?.parent_id is some(parent_id) { @is_listed(parent_id) }
  })
    and (every key: (Text, Text) {
      if @known.row(key) is not none { @is_listed(key.1) }
    })
    and (every key: (Text, Text) {
      if @waiting.row(key) is some(entrant) { @is_listed(entrant.language_id) }
    })
    and (every key: (Text, Text) {
      if @turns.row(key) is some(turn) { @is_listed(turn.language_id) }
    })
}

// ## What follows from those

pub spec fn State.is_running(self, relay_id: Text) -> Bool {
  @relays.row(relay_id) is some(relay) and relay.ended_at is none
}

// Whether a player's turn is at the end of the chain.
pub spec fn State.is_newest(self, relay_id: Text, player_id: Text) -> Bool {
  @link(relay_id, player_id) is some(turn) and every other_id: Text {
    if @link(relay_id, other_id) is some(other) { other.number <= turn.number }
  }
}

pub proof fn only_the_newest_turn_is_open(db: State, relay_id: Text) {
  claim if db.is_valid() {
    every player_id: Text {
      if db.link(relay_id, player_id)?.status == :writing { db.is_newest(relay_id, player_id) }
    }
  }

  if not db.is_valid() { return }
  prove every player_id: Text, other_id: Text {
    if db.link(relay_id, player_id) is some(turn)
        and db.link(relay_id, other_id) is some(other)
        and turn.number < other.number {
      turn.status == :passed
    }
  } by {
    chain_has_no_gap(db, relay_id, other_id, db.link(relay_id, player_id)?.number else 0)
  }
}

// Only one player holds the text, and what they were handed is the newest passage that was passed
// on.
pub proof fn the_holder_has_the_newest_passage(
  db: State,
  relay_id: Text,
  holder_id: Text,
  other_id: Text,
) {
  require db.is_valid()
  claim if db.link(relay_id, holder_id) is some(turn)
      and turn.status == :writing
      and db.link(relay_id, other_id) is some(other)
      and other_id != holder_id {
    other.status == :passed
      and turn.source_id is some(source_id)
      and db.link(relay_id, source_id) is some(source)
      and (other_id == source_id or other.number < source.number)
  }

  only_the_newest_turn_is_open(db, relay_id)
}
