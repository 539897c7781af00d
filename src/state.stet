// What the server saves, and the rules that every change has to follow. Rows are held in memory,
// and each change is synced to a log on disk before the reply is sent.
part catalog_rows
part relay_rows
part queue_rows
part turn_rows
part passage_rows
part hand_over_rules
part deadline_rules
part absence_rows
part stall_rows
part validity
part validity_guards
part proofs/chains

import time
import server/members
import server/private_rows { Private }
import server/saved_state { ChangeTime }
import server/store
import ../share/names { name_key }
import ./kinship
import ./matching
import ./planner
import ./roles { Role }
import ./stalls

// A form shows the message that follows each `where`.
pub type UserName = Text
  where not it.is_blank() and it.char_count() <= 100, "Enter a name of up to 100 characters."

pub type Title = Text
  where not it.is_blank() and it.char_count() <= 80, "Enter a name of up to 80 characters."

pub type Blurb = Text where it.char_count() <= 1_000, "Keep this to 1,000 characters."

pub type State {
  // By user id. Show these to others, and not email addresses.
  pub names: store.Table<Text, UserName> = store.Table(),
  pub languages: Languages = store.Table(),  // by id

  // When each player said that they know each language, by player and language.
  pub known: store.Table<(Text, Text), Moment, store.InMemory, KnownIndexes> = store.Table(),

  pub relays: store.Table<Text, Relay, store.InMemory, RelayIndexes> = store.Table(),
  pub waiting: store.Table<(Text, Text), Entrant, store.InMemory, EntrantIndexes> = store.Table(),
  pub turns: store.Table<(Text, Text), Turn, store.InMemory, TurnIndexes> = store.Table(),
  pub absences: store.Table<(Text, Text), Absence> = store.Table(),
  pub stalls: store.Table<Text, Stall, store.InMemory, StallIndexes> = store.Table(),

  // These are secret. Each is owned by its author, and main.stet says who looks inside.
  pub passages: store.Table<(Text, Text), Private<Passage>> = store.Table(),
}

pub State is store.Tables

pub const database = saved_state.Database<State>.new()

// Users sign in with an email address that they've shown is theirs. Their session is in a cookie.
pub const store_options: saved_state.Options = saved_state.Options {
  members: members.Options {
    token_transport: :cookie,
    names: :confirmed_emails,
    // So that an admin who leaves can be removed by another.
    top_role: Role.admin.rank(),
  },
}

// The rules and the code both call this, so only its own claim would notice a mistake in it.
pub fn is_disabled(accounts: members.Members, user_id: Str) -> Bool {
  claim result == (accounts.get(user_id) is some(member) and member.disabled)

  accounts.get(user_id)?.disabled == true
}

pub State is saved_state.Stored {
  keeps_members = true
  keeps_jobs = true
  staff_role = Role.staff.rank()  // The lowest rank for an export that takes `Staff`.

  fn add_to_change(before: State, edit after: State, edit tx: saved_state.Tx) {
    stalls.follow(before, edit after, tx.now)
  }

  // This runs after every change, whichever mutation, job or sign-up made it. If a rule is broken,
  // nothing is saved. In a rule, `old_row` is none for a row that's being added, and `new_row` for
  // one that's being removed.
  fn rules(before: State, after: State, edit tx: saved_state.Tx) {
    // A new table won't compile until it's listed here, as a reminder to give it a rule.
    State {
      names,
      languages: _,
      known: _,
      relays: _,
      waiting: _,
      turns: _,
      absences: _,
      stalls: _,
      passages: _,
    } = after

    user_id = copy tx.user_id
    is_staff = tx.role >= Role.staff.rank()

    only_own_name = names.all_changes(before.names, (member_id, _, _) => member_id == user_id)
    tx.guard_rule("only staff can set someone else's name", only_own_name or is_staff)

    kept_keepers = tx.keeps_rule(
      "only its keeper or staff can change a language",
      is_staff or only_keepers_change_languages(before, after, user_id),
    )
    proved require kept_keepers

    tx.guard_rule(
      "a language isn't given a name that's already listed",
      new_names_are_free(before, after),
    )

    tx.guard_rule(
      "a parent is in the catalog, and no language descends from itself",
      families_are_trees(before, after),
    )

    tx.guard_rule("a language that's in use isn't removed", used_languages_stay(before, after))

    kept_knowledge = tx.keeps_rule(
      "only a player says which languages they know",
      players_say_what_they_know(before, after, user_id),
    )
    proved require kept_knowledge

    tx.guard_rule(
      "everyone knows the languages that they invented",
      inventors_know_their_languages(before, after),
    )

    kept_hosts = tx.keeps_rule(
      "only its host changes a relay, though staff may end a disabled host's",
      only_hosts_change_relays(before, after, tx),
    )
    proved require kept_hosts

    kept_starts = tx.keeps_rule(
      "an account starts at most 20 relays in any 24 hours",
      starts_are_within_the_limit(before, after, tx.now),
    )
    proved require kept_starts

    kept_endings = tx.keeps_rule(
      "nothing changes in a relay that has ended",
      ended_relays_are_fixed(before, after),
    )
    proved require kept_endings

    kept_sign_ups = tx.keeps_rule(
      "players sign themselves up, with a language of their own",
      players_sign_themselves_up(before, after, tx),
    )
    proved require kept_sign_ups

    kept_queues = tx.keeps_rule(
      "no more players wait than can be put in order",
      queues_fit_the_planner(before, after),
    )
    proved require kept_queues

    kept_matches = tx.keeps_rule(
      "nobody is handed a relative of a language that they know",
      nobody_is_handed_a_relative(before, after),
    )
    proved require kept_matches

    kept_accounts = tx.keeps_rule(
      "nobody is handed a passage while their account is disabled",
      nobody_disabled_is_handed_a_passage(before, after, tx.members),
    )
    proved require kept_accounts

    kept_order = tx.keeps_rule(
      "a turn goes to a waiting player, after one that was passed on",
      turns_begin_in_order(before, after, user_id, tx.now),
    )
    proved require kept_order

    kept_turns = tx.keeps_rule(
      "a turn ends once, and only its player can pass it on",
      turns_end_once(before, after, user_id, tx.now),
    )
    proved require kept_turns

    kept_locks = tx.keeps_rule(
      "only its author changes a passage, and only until it's passed on",
      passages_lock_when_passed_on(before, after, user_id),
    )
    proved require kept_locks

    kept_lengths = tx.keeps_rule(
      "a deadline is the hand-over plus the turn length, and the opening has none",
      deadlines_follow_the_turn_length(before, after, tx.now),
    )
    proved require kept_lengths

    kept_extensions = tx.keeps_rule(
      "a deadline only moves later, by the host and before it has come",
      only_hosts_extend_deadlines(before, after, user_id, tx.now),
    )
    proved require kept_extensions

    kept_reminders = tx.keeps_rule(
      "a deadline has one reminder, in its last 24 hours",
      each_deadline_has_one_reminder(before, after, tx.now),
    )
    proved require kept_reminders

    kept_cutoffs = tx.keeps_rule(
      "nothing is saved or passed on from the deadline on",
      late_turns_are_fixed(before, after, tx.now),
    )
    proved require kept_cutoffs

    kept_full_turns = tx.keeps_rule(
      "no turn runs out before its deadline",
      no_turn_runs_out_early(before, after, tx.now),
    )
    proved require kept_full_turns

    kept_holidays = tx.keeps_rule(
      "nobody is handed a passage while they're away for that turn",
      nobody_away_is_handed_a_passage(before, after, tx.now),
    )
    proved require kept_holidays

    kept_absences = tx.keeps_rule(
      "only a player changes their absences",
      players_list_their_own_absences(before, after, user_id),
    )
    proved require kept_absences

    kept_absence_limit = tx.keeps_rule(
      "a player lists at most ten absences",
      absences_are_within_the_limit(before, after),
    )
    proved require kept_absence_limit

    tx.guard_rule(
      "a host is told of a stuck passage at most once between hand-overs",
      hosts_are_told_once(before, after),
    )

    // No change spoils valid rows, and so none is ever refused by the guards in `invariants`.
    if not tx.skips_proof {
      proved require if before.is_valid() { after.is_valid() }
    }
  }

  // This runs after the rules, and on all of the rows when a release first starts.
  fn invariants(before: State, after: State, edit checks: saved_state.Checks) {
    checks.guard_rule("a running relay keeps its opening", openings_are_kept(before, after))
    checks.guard_rule(
      "a relay that has ended has no open turn",
      no_turn_outlives_its_relay(before, after),
    )
    checks.guard_rule(
      "a turn that was passed on has a finished passage",
      passed_passages_are_finished(before, after),
    )

    has_valid_start = starts_valid(before, after)
    checks.guard_rule("the rows that a release starts with are valid", has_valid_start)
    proved require if before.is_valid() and checks.have_passed() and has_valid_start {
      after.is_valid()
    }
  }
}
