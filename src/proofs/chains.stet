// Lemmas about the numbers of a relay's turns.
part of state

// Every place before a turn's is held by one that was passed on.
pub proof fn chain_has_no_gap(db: State, relay_id: Text, player_id: Text, number: Size) {
  require db.turns_follow_their_sources()
  require db.turns.row((relay_id, player_id)) is some(turn) and 1 <= number < turn.number
  decreases db.turns.row((relay_id, player_id))?.number else 0
  claim any earlier_id: Text {
    db.link(relay_id, earlier_id) is some(earlier)
      and earlier.number == number
      and earlier.status == :passed
  }

  turn = db.turns.row((relay_id, player_id)) else return
  source_id = turn.source_id else return
  if number < turn.number - 1 { chain_has_no_gap(db, relay_id, source_id, number) }
}

// A turn's source is in the list and is one place earlier, so the numbers have no gap.
proof fn passed_turns_count_up(db: State, relay_id: Text, passed: [(Text, Turn)], count: Size) {
  require db.turns_follow_their_sources() and count <= passed.size
  require every (player_id, turn) in passed { db.turns.row((relay_id, player_id)) == turn }
  require every player_id: Text {
    if db.turns.row((relay_id, player_id)) is some(turn) and turn.status == :passed {
      passed.has((player_id, turn))
    }
  }

  require every i in 0..passed.size, j in 0..i { passed[j].1.number < passed[i].1.number }
  claim every i in 0..count {
    passed[i].1.number == i + 1
      and passed[i].1.source_id == if i == 0 { none } else { some(passed[i - 1].0) }
  }

  if count == 0 { return }
  passed_turns_count_up(db, relay_id, passed, count - 1)
  (player_id, turn) = passed[count - 1]
  prove db.turns.row((relay_id, player_id)) == turn
  prove count == 1 or passed[count - 2].1.number < turn.number
  source_id = turn.source_id else return
  source = db.turns.row((relay_id, source_id)) else return
  prove passed.has((source_id, source))
  at = passed.find((source_id, source)) else return
  prove at == count - 2
}
