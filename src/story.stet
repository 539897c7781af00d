// What everyone sees once a relay has ended.
import server/backend { User }
import ./access
import ./passages { Writing }
import ./relays { Player }
import ./state { State }

pub data Chapter { key number: Int, player: Player, writing: Writing }

// Returns the passages that were passed on, in order. There are none until the relay has ended.
export query chapters(user: User, db: State, relay_id: Text) -> List<Chapter> {
  claim succeeds == db.relays.has(relay_id)
  claim if succeeds and not db.has_ended(relay_id) { result.is_empty() }

  // Each chapter is a passage that was passed on, as its author left it.
  claim if succeeds {
    every chapter in result {
      db.turns.row((relay_id, chapter.player.id)) is some(turn)
        and turn.status == :passed
        and turn.number == chapter.number
        and turn.language_id == chapter.player.language_id
        and chapter.writing.is_saved_as(db, relay_id, chapter.player.id)
    }
  }

  // None is left out.
  claim if succeeds and db.has_ended(relay_id) {
    every player_id: Text {
      if db.turns.row((relay_id, player_id))?.status == :passed {
        any chapter in result { chapter.player.id == player_id }
      }
    }
  }

  // They're numbered from 1, and each was translated from the one before.
  claim if succeeds and db.is_valid() {
    every i, chapter in result {
      chapter.number == i + 1
        and db.turns.row((relay_id, chapter.player.id))?.source_id
          == if i == 0 { none } else { some(result[i - 1].player.id) }
    }
  }

  if access.relay(db, user, relay_id).ended_at is none { return [] }
  db.passed_turns(relay_id).map(((player_id, turn)) => {
    // So valid rows never reach this panic.
    prove if db.is_valid() { access.passage(db, user, relay_id, player_id) is not none }
    passage = access.passage(db, user, relay_id, player_id)
      else panic("it was saved before it was passed on")
    Chapter {
      number: turn.number,
      player: relays.player(user.id, db, player_id, turn.language_id),
      writing: Writing(passage),
    }
  })
}
