// Who is waiting for a turn. A row is keyed by the relay's id, and then the player's.
part of state

// A player who is waiting for a turn, and the language that they'll write in.
pub data Entrant { language_id: Text, joined_at: Moment }

pub data EntrantIndexes { language: store.Index<Text>, player: store.Index<Text> }

pub EntrantIndexes is store.Indexes<(Text, Text), Entrant> {
  fn add_keys(edit self, key: (Text, Text), entrant: Entrant) {
    @player.add(key.1)
    @language.add(entrant.language_id)
  }
}

// Returns each waiting player with their id, longest wait first.
pub fn State.queue_of(self, relay_id: Str) -> List<(Text, Entrant)> {
  claim every (player_id, entrant) in result { @waiting.row((relay_id, player_id)) == entrant }
  claim every player_id: Text {
    if @waiting.row((relay_id, player_id)) is some(entrant) { result.has((player_id, entrant)) }
  }

  claim every i in 0..result.size, j in 0..i {
    result[j].0 != result[i].0 and result[j].1.joined_at <= result[i].1.joined_at
  }

  @waiting.all()
    .under(relay_id)
    .to_list()
    .map(((key, entrant)) => (key.1, entrant))
    .sorted_by(((_, entrant)) => entrant.joined_at)
}

// ## Rules

fn guard_queues(before: State, after: State, edit tx: saved_state.Tx) {
  kept_players_sign_themselves_up = tx.keeps_rule(
    "players sign themselves up, with a language of their own",
    players_sign_themselves_up(before, after, tx),
  )
  proved require kept_players_sign_themselves_up

  kept_queues_fit_the_planner = tx.keeps_rule(
    "no more players wait than can be put in order",
    queues_fit_the_planner(before, after),
  )
  proved require kept_queues_fit_the_planner
}

fn players_sign_themselves_up(before: State, after: State, tx: saved_state.Tx) -> Bool {
  user_id = tx.user_id
  after.waiting.all_changes(before.waiting, (key, _, new_row) => {
    (relay_id, player_id) = key
    if new_row is some(entrant) {
      player_id == user_id
        and after.is_inventor(entrant.language_id, player_id)
        and not after.turns.has(key)
    } else {
      player_id == user_id
        or before.is_host(relay_id, user_id)
        or after.turns.has(key)
        or stands_in_for(tx, player_id)
        or (user_id == "" and is_disabled(tx.members, player_id))  // as the server starts
    }
  })
}

fn queues_fit_the_planner(before: State, after: State) -> Bool {
  after.waiting.all_changes(before.waiting, (key, old_row, _) => {
    old_row is not none or after.waiting.count_under(key.0) <= planner.max_players
  })
}
