// Who could go next in a relay, who can't and why, and whom the app suggests.
import time
import server/backend { Now, User }
import ./access
import ./kinship
import ./matching { Clash, can_take, is_eligible, knows_a_relative }
import ./planner
import ./relays { Player }
import ./state { State }

// The player knows the language `known`, which shares `ancestor` with the passage's. Any two of
// those three may be the same.
pub data Conflict { known: Text, ancestor: Text }

// This is all that others are told of someone's absences. The day is in UTC, and is none if they're
// away until the calendar ends.
pub data Away { free_from: time.Date? }

// A waiting player can take the next passage unless they have a conflict or are away.
pub data Candidate { player: Player, conflict: Conflict?, away: Away? = none }

pub data Lineup {
  // The author of the passage that's to be handed on next, who may still be writing it.
  latest: Player,
  suggested_id: Text?,       // This is none if nobody can take it.
  planned: List<Candidate>,  // These are in the order that would reach the most of them.
  left_out: List<Candidate>,
  // There's one just if some players are eligible, and all of them are away.
  free_first: Candidate?,
  may_hand_on: Bool,  // The passage is locked, nobody holds it, and the user may choose who does.

  // For a text that's being held, if the catalog has changed since it was handed over.
  holder_conflict: Conflict?,
}

// ## What a lineup has to say

// It's about the newest passage, and names that passage's language.
spec fn Lineup.follows_the_newest(self, db: State, relay_id: Text) -> Bool {
  db.is_newest(relay_id, @latest.id)
    and db.link(relay_id, @latest.id)?.language_id == @latest.language_id
}

// The suggested player is waiting, eligible and not away, and there's none only if nobody is.
spec fn Lineup.suggests_fairly(self, db: State, relay_id: Text, now: Moment) -> Bool {
  if @suggested_id is some(player_id) {
    can_take(db, relay_id, @latest.language_id, player_id, now)
  } else {
    every player_id: Text {
      not can_take(db, relay_id, @latest.language_id, player_id, now)
    }
  }
}

// With no suggestion, it names an eligible player to wait for, unless there's none.
spec fn Lineup.tells_away_from_ineligible(self, db: State, relay_id: Text) -> Bool {
  if @free_first is some(it) {
    @suggested_id is none and is_eligible(db, relay_id, @latest.language_id, it.player.id)
  } else {
    @suggested_id is not none or every player_id: Text {
      not is_eligible(db, relay_id, @latest.language_id, player_id)
    }
  }
}

// Each waiting player is listed once with their language, and has a conflict just if they know a
// relative of `language_id`. They're shown as away just if they are. Nobody else is listed.
spec fn lists_the_queue(
  listed: [Candidate],
  db: State,
  relay_id: Text,
  language_id: Text,
  now: Moment,
) -> Bool {
  (every it in listed {
    db.waiting.row((relay_id, it.player.id))?.language_id == it.player.language_id
      and (it.conflict is not none) == knows_a_relative(db, it.player.id, language_id)
      and (it.away is not none) == db.is_away(relay_id, it.player.id, now)
  })
    and (every player_id: Text {
      if db.waiting.row((relay_id, player_id)) is not none {
        any it in listed { it.player.id == player_id }
      }
    })
    and repeats_nobody(listed)
}

spec fn repeats_nobody(listed: [Candidate]) -> Bool {
  every i in 0..listed.size, j in 0..i { listed[j].player.id != listed[i].player.id }
}

// Nobody in the order knows a relative of the language that the player before them writes in.
spec fn can_be_followed(order: [Candidate], db: State) -> Bool {
  every i in 1..order.size {
    not knows_a_relative(db, order[i].player.id, order[i - 1].player.language_id)
  }
}

// The player is still writing, and knows a relative of the language that they were handed.
spec fn holds_a_relative(db: State, relay_id: Text, player_id: Text) -> Bool {
  turn = db.turns.row((relay_id, player_id)) else return false
  source_id = turn.source_id else return false
  source = db.turns.row((relay_id, source_id)) else return false
  turn.status == :writing and knows_a_relative(db, player_id, source.language_id)
}

// ## Choosing the next player

// Returns none if the relay has ended.
export query next(user: User, db: State, now: Now, relay_id: Text) -> Lineup? {
  claim succeeds == db.relays.has(relay_id)
  claim if succeeds { (result is none) == db.has_ended(relay_id) }
  claim if succeeds and result is some(lineup) { lineup.follows_the_newest(db, relay_id) }
  claim if succeeds and result is some(lineup) { lineup.suggests_fairly(db, relay_id, now) }
  claim if succeeds and result is some(lineup) {
    lineup.suggested_id == lineup.planned.first()?.player.id
  }

  claim if succeeds and result is some(lineup) {
    lists_the_queue(lineup.planned + lineup.left_out, db, relay_id, lineup.latest.language_id, now)
  }

  claim if succeeds and result is some(lineup) and db.is_valid() {
    can_be_followed(lineup.planned, db)
  }

  claim if succeeds and result is some(lineup) {
    (lineup.holder_conflict is not none) == holds_a_relative(db, relay_id, lineup.latest.id)
  }

  claim if succeeds and result is some(lineup) { lineup.tells_away_from_ineligible(db, relay_id) }

  relay = access.relay(db, user, relay_id)
  if relay.ended_at is not none { return none }
  (latest_id, turn) = db.latest_turn(relay_id) else panic("the opening is only dropped at the end")
  queue = prospects(db, relay_id, turn.language_id, now)
  order = plan(db, queue)
  prove if order.is_empty() {
    every player_id: Text { not can_take(db, relay_id, turn.language_id, player_id, now) }
  }

  planned = order.map(it => candidate(user, db, relay_id, it, now))
  left_out = queue.filter(it => not order.has(it)).map(it => candidate(user, db, relay_id, it, now))
  Lineup {
    latest: relays.player(user.id, db, latest_id, turn.language_id),
    suggested_id: order.first()?.id,
    planned,
    free_first: if order.is_empty() { free_first(left_out) } else { none },
    left_out,
    may_hand_on: turn.status == :passed and access.acts_for(user, relay, latest_id),
    holder_conflict: holder_conflict(db, relay_id, latest_id, turn),
  }
}

// Returns the player whom `next` would suggest for a passage in this language.
pub fn suggested_id(db: State, relay_id: Str, language_id: Str, now: Now) -> Text? {
  claim if result is some(player_id) {
    can_take(db, relay_id, language_id, player_id, now)
  } else {
    every player_id: Text { not can_take(db, relay_id, language_id, player_id, now) }
  }

  plan(db, prospects(db, relay_id, language_id, now)).first()?.id
}

// A waiting player, the language that they'd write in, and what keeps them from taking a passage.
data Prospect { id: Text, language_id: Text, clash: Clash?, is_away: Bool }

fn Prospect.can_go_next(self) -> Bool { @clash is none and not @is_away }

// Returns the queue, longest wait first, for a passage in this language.
fn prospects(db: State, relay_id: Str, language_id: Str, now: Now) -> List<Prospect> {
  claim every it in result {
    db.waiting.row((relay_id, it.id))?.language_id == it.language_id
      and (it.clash is not none) == knows_a_relative(db, it.id, language_id)
      and it.is_away == db.is_away(relay_id, it.id, now)
  }

  claim every player_id: Text {
    if db.waiting.row((relay_id, player_id)) is not none {
      any it in result { it.id == player_id }
    }
  }

  claim are_different(result)

  db.queue_of(relay_id).map(((id, entrant)) => Prospect {
    id,
    language_id: entrant.language_id,
    clash: matching.clash(db, id, language_id),
    is_away: db.would_miss_turn(relay_id, id, now),
  })
}

spec fn are_different(players: [Prospect]) -> Bool {
  every i in 0..players.size, j in 0..i { players[j].id != players[i].id }
}

// Returns the suggested order. Its first player can take the passage, and so is the suggestion.
fn plan(db: State, queue: [Prospect]) -> List<Prospect> {
  claim every it in result { queue.has(it) }
  claim if are_different(queue) { are_different(result) }
  claim if result.first() is some(first) {
    first.can_go_next()
  } else {
    every it in queue { not it.can_go_next() }
  }

  claim if kinship.has_no_loop(db.languages) {
    every i in 1..result.size {
      not knows_a_relative(db, result[i].id, result[i - 1].language_id)
    }
  }

  // The planner compares every two players, so each one's families are found just once.
  writes_in = queue.map(it => kinship.family(db.languages, it.language_id))
  knows = queue.map(it => families_known(db, it.id))
  order = planner.longest_order(
    queue.size,
    first => queue[first].can_go_next(),
    (from, to) => not knows[to].has(writes_in[from]),
  )

  order.map(position => queue[position])
}

// A player knows a relative of a language just if its root is among these.
fn families_known(db: State, player_id: Str) -> Map<Text, Text> {
  claim every language_id: Text, root: Text {
    if kinship.is_root_of(db.languages, language_id, root) {
      result.has(root) == knows_a_relative(db, player_id, language_id)
    }
  }

  prove every language_id: Text, root: Text, known_id: Text {
    if kinship.is_root_of(db.languages, language_id, root) {
      kinship.are_related(db.languages, known_id, language_id)
        == kinship.is_root_of(db.languages, known_id, root)
    }
  } by {
    kinship.relatives_share_a_root(db.languages, language_id, root, known_id)
  }

  matching.ancestors_known(db, player_id)
}

// ## What the page is sent

fn candidate(viewer: User, db: State, relay_id: Str, prospect: Prospect, now: Now) -> Candidate {
  claim result.player.id == prospect.id and result.player.language_id == prospect.language_id
  claim (result.conflict is none) == (prospect.clash is none)
  claim (result.away is not none) == prospect.is_away

  Prospect { id, language_id, clash, is_away } = prospect
  Candidate {
    player: relays.player(viewer.id, db, id, language_id),
    conflict: clash.map(it => conflict(db, it)),
    away: if is_away { Away { free_from: db.free_from(relay_id, id, now) } } else { none },
  }
}

// The candidates are in the queue's order, so a tie goes to the longest wait.
fn free_first(candidates: [Candidate]) -> Candidate? {
  claim if result is some(first) {
    candidates.has(first) and first.conflict is none
  } else {
    every it in candidates { it.conflict is not none }
  }

  candidates
    .filter(it => it.conflict is none)
    .min_by(it => (it.away?.free_from is none, it.away?.free_from?.day_number() else 0))
}

fn conflict(db: State, clash: Clash) -> Conflict {
  Conflict {
    known: db.language_name(clash.known_id),
    ancestor: db.language_name(clash.ancestor_id),
  }
}

fn holder_conflict(db: State, relay_id: Str, player_id: Str, turn: state.Turn) -> Conflict? {
  if turn.status != :writing { return none }
  source = try db.turns.get((relay_id, try turn.source_id))
  conflict(db, try matching.clash(db, player_id, source.language_id))
}
