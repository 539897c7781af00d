// The relays themselves, and the rules about starting, changing and ending one.
part of state

pub type TurnDays = Int where 2 <= it <= 30, "Enter 2 to 30 whole days, or leave this blank."

pub data Relay {
  title: Title,
  about: Blurb = "",
  host_id: Text,
  began_at: Moment,
  ended_at: Moment? = none,
  turn_days: TurnDays? = none,
}

// Returns the deadline of a turn that's handed over at `now`.
pub fn Relay.deadline_from(self, now: ChangeTime) -> Moment? {
  claim result?.micros() == @turn_days.map(days => now.micros() + days * 86_400_000_000)

  now + 24h * (try @turn_days)
}

pub data RelayIndexes {
  running_by_host: store.Index<Text>,
  began_by_host: store.Index<(Text, Moment)>,
  ended: store.Index<Moment>,
}

pub RelayIndexes is store.Indexes<Text, Relay> {
  fn add_keys(edit self, _id: Text, relay: Relay) {
    @began_by_host.add((relay.host_id, relay.began_at))
    if relay.ended_at is some(time) {
      @ended.add(time)
    } else {
      @running_by_host.add(relay.host_id)
    }
  }
}

pub const max_starts_a_day = 20

// Counts the relays that a host has started in the last 24 hours, whether or not they've ended.
pub fn State.recent_starts(self, host_id: Str, now: Moment) -> Int {
  @relays.all_by(it => it.began_by_host).under(host_id).after((host_id, now - 24h)).count()
}

// The rules and the code both call this, so only its own claim would notice a mistake in it.
pub fn State.has_ended(self, relay_id: Str) -> Bool {
  claim result == (@relays.row(relay_id) is some(relay) and relay.ended_at is not none)

  @relays.get(relay_id)?.ended_at is not none
}

// ## Rules

fn guard_relays(before: State, after: State, edit tx: saved_state.Tx) {
  kept_only_hosts_change_relays = tx.keeps_rule(
    "only its host changes a relay, though staff may end a disabled host's",
    only_hosts_change_relays(before, after, tx),
  )
  proved require kept_only_hosts_change_relays

  kept_starts_are_within_the_limit = tx.keeps_rule(
    "an account starts at most 20 relays in any 24 hours",
    starts_are_within_the_limit(before, after, tx.now),
  )
  proved require kept_starts_are_within_the_limit

  kept_ended_relays_are_fixed = tx.keeps_rule(
    "nothing changes in a relay that has ended",
    ended_relays_are_fixed(before, after),
  )
  proved require kept_ended_relays_are_fixed
}

fn State.is_host(self, relay_id: Str, player_id: Str) -> Bool {
  @relays.get(relay_id) is some(relay) and relay.host_id == player_id
}

// Whether the change is made by staff, while this player is disabled.
fn stands_in_for(tx: saved_state.Tx, player_id: Str) -> Bool {
  tx.role >= Role.staff.rank() and is_disabled(tx.members, player_id)
}

fn only_hosts_change_relays(before: State, after: State, tx: saved_state.Tx) -> Bool {
  after.relays.all_changes(before.relays, (id, old_row, new_row) => {
    if old_row is some(relay)
        and new_row == Relay { ..relay, ended_at: tx.now }
        and stands_in_for(tx, relay.host_id) {
      return true
    }

    after.is_host(id, tx.user_id) and (old_row is none or before.is_host(id, tx.user_id))
  })
}

fn starts_are_within_the_limit(before: State, after: State, now: Moment) -> Bool {
  after.relays.all_changes(before.relays, (_, old_row, new_row) => {
    relay = new_row else return true
    if old_row is some(earlier) { return relay.began_at == earlier.began_at }
    relay.began_at == now
      and before.recent_starts(relay.host_id, now) < max_starts_a_day
      and after.relays.size() == before.relays.size() + 1
  })
}

fn ended_relays_are_fixed(before: State, after: State) -> Bool {
  after.relays.all_changes(before.relays, (id, _, _) => not before.has_ended(id))
    and after.waiting.all_changes(before.waiting, (key, _, _) => not before.has_ended(key.0))
    and after.turns.all_changes(before.turns, (key, _, _) => not before.has_ended(key.0))
    and after.passages.all_changes(before.passages, (key, _, _) => not before.has_ended(key.0))
}
