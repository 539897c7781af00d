// What everyone sees once a relay has ended.
import server/backend { User }
import ./access
import ./passages { Writing }
import ./relays { Player }
import ./state { State }

pub data Chapter { key number: Int, player: Player, writing: Writing }

// Returns the passages that were passed on, in order. There are none until the relay has ended.
export query chapters(user: User, db: State, relay_id: Text) -> List<Chapter> {
  claim if succeeds and not db.has_ended(relay_id) { result.is_empty() }

  if access.relay(db, user, relay_id).ended_at is none { return [] }
  db.turns_in(relay_id).filter(((_, turn)) => turn.status == :passed).map(((player_id, turn)) => {
    passage = access.passage(db, user, relay_id, player_id)
      else panic("it was saved before it was passed on")
    Chapter {
      number: turn.number,
      player: relays.player(user, db, player_id, turn.language_id),
      writing: Writing(passage),
    }
  })
}
