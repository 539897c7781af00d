// What the server saves, and the rules that every change has to follow. Rows are held in memory,
// and each change is synced to a log on disk before the reply is sent.
part catalog_rows
part relay_rows
part queue_rows
part hand_over_rules
part turn_rows
part passage_rows
part deadline_rules
part absence_rows
part stall_rows
part validity
part validity_guards
part proofs/chains

import time
import server/members
import server/private_rows { Private }
import server/saved_state { ChangeTime }
import server/store
import ../share/names { name_key }
import ./kinship
import ./matching
import ./planner
import ./roles { Role }
import ./stalls

// A form shows the message that follows each `where`.
pub type UserName = Text
  where not it.is_blank() and it.char_count() <= 100, "Enter a name of up to 100 characters."

pub type Title = Text
  where not it.is_blank() and it.char_count() <= 80, "Enter a name of up to 80 characters."

pub type Blurb = Text where it.char_count() <= 1_000, "Keep this to 1,000 characters."

pub type State {
  // By user id. Show these to others, and not email addresses.
  pub names: store.Table<Text, UserName> = store.Table(),
  pub languages: Languages = store.Table(),  // by id

  // When each player said that they know each language, by player and language.
  pub known: store.Table<(Text, Text), Moment, store.InMemory, KnownIndexes> = store.Table(),

  pub relays: store.Table<Text, Relay, store.InMemory, RelayIndexes> = store.Table(),
  pub waiting: store.Table<(Text, Text), Entrant, store.InMemory, EntrantIndexes> = store.Table(),
  pub turns: store.Table<(Text, Text), Turn, store.InMemory, TurnIndexes> = store.Table(),
  pub absences: store.Table<(Text, Text), Absence> = store.Table(),
  pub stalls: store.Table<Text, Stall, store.InMemory, StallIndexes> = store.Table(),

  // These are secret. Each is owned by its author, and main.stet says who looks inside.
  pub passages: store.Table<(Text, Text), Private<Passage>> = store.Table(),
}

pub State is store.Tables

pub const database = saved_state.Database<State>.new()

// Users sign in with an email address that they've shown is theirs. Their session is in a cookie.
pub const store_options: saved_state.Options = saved_state.Options {
  members: members.Options {
    token_transport: :cookie,
    names: :confirmed_emails,
    // So that an admin who leaves can be removed by another.
    top_role: Role.admin.rank(),
  },
}

// The rules and the code both call this, so only its own claim would notice a mistake in it.
pub fn is_disabled(accounts: members.Members, user_id: Str) -> Bool {
  claim result == (accounts.get(user_id) is some(member) and member.disabled)

  accounts.get(user_id)?.disabled == true
}

pub State is saved_state.Stored {
  keeps_members = true
  keeps_jobs = true
  staff_role = Role.staff.rank()  // The lowest rank for an export that takes `Staff`.

  fn add_to_change(before: State, edit after: State, edit tx: saved_state.Tx) {
    stalls.follow(before, edit after, tx.now)
  }

  // This runs after every change, whichever mutation, job or sign-up made it. If a rule is broken,
  // nothing is saved. Each part of this module names its own rules. In those, `old_row` is none for
  // a row that's being added, and `new_row` for one that's being removed.
  fn rules(before: State, after: State, edit tx: saved_state.Tx) {
    // A new table won't compile until it's listed here, as a reminder to give it a rule.
    State {
      names,
      languages: _,
      known: _,
      relays: _,
      waiting: _,
      turns: _,
      absences: _,
      stalls: _,
      passages: _,
    } = after

    is_staff = tx.role >= Role.staff.rank()
    only_own_name = names.all_changes(before.names, (member_id, _, _) => member_id == tx.user_id)
    tx.guard_rule("only staff can set someone else's name", only_own_name or is_staff)

    guard_catalog(before, after, edit tx)
    guard_relays(before, after, edit tx)
    guard_queues(before, after, edit tx)
    guard_hand_overs(before, after, edit tx)
    guard_turns(before, after, edit tx)
    guard_passages(before, after, edit tx)
    guard_deadlines(before, after, edit tx)
    guard_absences(before, after, edit tx)
    guard_stalls(before, after, edit tx)

    // No change spoils valid rows, and so none is ever refused by the guards in `invariants`.
    if not tx.skips_proof {
      proved require if before.is_valid() { after.is_valid() }
    }
  }

  // This runs after the rules, and on all of the rows when a release first starts.
  fn invariants(before: State, after: State, edit checks: saved_state.Checks) {
    checks.guard_rule("a running relay keeps its opening", openings_are_kept(before, after))
    checks.guard_rule(
      "a relay that has ended has no open turn",
      no_turn_outlives_its_relay(before, after),
    )
    checks.guard_rule(
      "a turn that was passed on has a finished passage",
      passed_passages_are_finished(before, after),
    )

    has_valid_start = starts_valid(before, after)
    checks.guard_rule("the rows that a release starts with are valid", has_valid_start)
    proved require if before.is_valid() and checks.have_passed() and has_valid_start {
      after.is_valid()
    }
  }
}
