// Relays, and how far each has got. Everyone may see all of this, so no passage is here.
import calls { Edit }
import server/backend { Tx, User }
import ./access
import ./account
import ./state {
  Blurb, Relay, State, Title, Turn, TurnDays, TurnStatus, database, max_starts_a_day,
}

const max_running_per_host = 10
const page_size = 24

pub data RelayDetails { title: Title, about: Blurb = "", turn_days: TurnDays? = none }

// A player in a relay, and the language that they write in.
pub data Player { key id: Text, name: Text, language_id: Text, language: Text, is_me: Bool }

pub data ShownTurn {
  player: Player,
  number: Int,
  status: TurnStatus,
  began_at: Moment,
  ended_at: Moment?,
  deadline: Moment?,  // This is none once the turn has ended.
  ran_out: Bool,
}

// What the user has to do with a relay.
pub type Part = watching | waiting | writing | passed | dropped

// `turns` is in the order that they began, and `waiting` in the order that they signed up.
pub data Progress {
  key id: Text,
  details: RelayDetails,
  host: Text,
  is_host: Bool,
  my_part: Part,
  ended_at: Moment?,
  turns: List<ShownTurn>,
  waiting: List<Player>,
}

// `next` is what to pass as `before` for older relays, if there are any.
pub data Archive { relays: List<Progress>, next: Text? }

export query one(user: User, db: State, id: Text) -> Progress {
  progress(user, db, id, access.relay(db, user, id))
}

// This isn't part of `Progress`, since a query that takes `db` can't tell who is disabled.
export query may_end(user: User, id: Text) -> Bool {
  relay = access.relay(database.state(), user, id)
  relay.ended_at is none and access.may_end_relay(user, relay, database.members())
}

// Gives the newest first.
export query running(user: User, db: State) -> List<Progress> {
  ids = db.relays.all_by(it => it.running_by_host).keys().sorted().reversed()
  ids.map(id => progress(user, db, id, access.relay(db, user, id)))
}

// Gives those that ended last first.
export query ended(user: User, db: State, before: Text?) -> Archive {
  newest_first = db.relays.all_by(it => it.ended).reversed()
  page = newest_first.page(before else "", page_size, (id, relay) => progress(user, db, id, relay))
  Archive { relays: page.items, next: page.next }
}

fn progress(user: User, db: State, id: Str, relay: Relay) -> Progress {
  Progress {
    id,
    details: details_of(relay),
    host: account.name_of(db, relay.host_id),
    is_host: relay.host_id == user.id,
    my_part: part_in(db, id, user.id),
    ended_at: relay.ended_at,
    turns: db.turns_in(id).map(((player_id, turn)) => shown_turn(user, db, player_id, turn)),
    waiting: db.queue_of(id)
      .map(((player_id, entrant)) => player(user.id, db, player_id, entrant.language_id)),
  }
}

fn details_of(relay: Relay) -> RelayDetails {
  RelayDetails { title: relay.title, about: relay.about, turn_days: relay.turn_days }
}

fn part_in(db: State, relay_id: Str, player_id: Str) -> Part {
  match db.turns.get((relay_id, player_id))?.status {
    some(:writing) => :writing
    some(:passed) => :passed
    some(:dropped) => :dropped
    none => if db.waiting.has((relay_id, player_id)) { :waiting } else { :watching }
  }
}

fn shown_turn(user: User, db: State, player_id: Str, turn: Turn) -> ShownTurn {
  Turn { number, status, began_at, ended_at, .. } = turn
  ShownTurn {
    player: player(user.id, db, player_id, turn.language_id),
    number,
    status,
    began_at,
    ended_at,
    deadline: if status == :writing { turn.deadline } else { none },
    ran_out: turn.ran_out(),
  }
}

pub fn player(viewer_id: Str, db: State, id: Str, language_id: Str) -> Player {
  claim result.id == id and result.language_id == language_id

  language = db.language_name(language_id)
  Player { id, name: account.name_of(db, id), language_id, language, is_me: id == viewer_id }
}

// The host's own turn begins at once, since they write the opening. Returns the relay's id.
export mutation start(
  user: User,
  edit db: State,
  edit tx: Tx,
  details: RelayDetails,
  language_id: Text,
) -> Text {
  access.check_inventor(db, user, language_id)
  if db.recent_starts(user.id, tx.now) >= max_starts_a_day {
    fail calls.invalid("You can start {max_starts_a_day} relays in any 24 hours. Try again later.")
  }

  if db.relays.count_by(it => it.running_by_host, user.id) >= max_running_per_host {
    fail calls.invalid("You're hosting {max_running_per_host} relays already. End one first.")
  }

  id = tx.new_id()
  RelayDetails { title, about, turn_days } = details
  db.relays.insert(id, Relay { title, about, host_id: user.id, began_at: tx.now, turn_days })
  db.turns.insert((id, user.id), Turn { number: 1, language_id, source_id: none, began_at: tx.now })
  id
}

export mutation update(
  user: User,
  edit db: State,
  id: Text,
  change: Edit<RelayDetails>,
) -> RelayDetails {
  saved = access.hosted_relay(db, user, id)
  RelayDetails { title, about, turn_days } = change.over(details_of(saved))
  db.relays.put(id, Relay { ..saved, title, about, turn_days })
  RelayDetails { title, about, turn_days }
}
