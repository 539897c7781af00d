// The rules about a turn's deadline.
part of state

fn guard_deadlines(before: State, after: State, edit tx: saved_state.Tx) {
  kept_deadlines_follow_the_turn_length = tx.keeps_rule(
    "a deadline is the hand-over plus the turn length, and the opening has none",
    deadlines_follow_the_turn_length(before, after, tx.now),
  )
  proved require kept_deadlines_follow_the_turn_length

  kept_only_hosts_extend_deadlines = tx.keeps_rule(
    "a deadline only moves later, by the host and before it has come",
    only_hosts_extend_deadlines(before, after, tx.user_id, tx.now),
  )
  proved require kept_only_hosts_extend_deadlines

  kept_each_deadline_has_one_reminder = tx.keeps_rule(
    "a deadline has one reminder, in its last 24 hours",
    each_deadline_has_one_reminder(before, after, tx.now),
  )
  proved require kept_each_deadline_has_one_reminder

  kept_late_turns_are_fixed = tx.keeps_rule(
    "nothing is saved or passed on from the deadline on",
    late_turns_are_fixed(before, after, tx.now),
  )
  proved require kept_late_turns_are_fixed

  kept_no_turn_runs_out_early = tx.keeps_rule(
    "no turn runs out before its deadline",
    no_turn_runs_out_early(before, after, tx.now),
  )
  proved require kept_no_turn_runs_out_early
}

fn deadlines_follow_the_turn_length(before: State, after: State, now: ChangeTime) -> Bool {
  after.turns.all_changes(before.turns, (key, old_row, new_row) => {
    if old_row is not none { return true }
    turn = new_row else return true
    if turn.source_id is none { return turn.deadline is none }
    turn.deadline == before.relays.get(key.0)?.deadline_from(now)
  })
}

fn only_hosts_extend_deadlines(before: State, after: State, user_id: Str, now: Moment) -> Bool {
  after.turns.all_changes(before.turns, (key, old_row, new_row) => {
    if old_row is none or new_row?.deadline == old_row?.deadline { return true }
    earlier = old_row?.deadline else return false
    later = new_row?.deadline else return false
    now < earlier < later and before.is_host(key.0, user_id)
  })
}

fn each_deadline_has_one_reminder(before: State, after: State, now: Moment) -> Bool {
  after.turns.all_changes(before.turns, (_, old_row, new_row) => {
    turn = new_row else return true
    deadline = turn.deadline else return true
    if old_row?.deadline != deadline { return not turn.is_reminded }
    old_row?.is_reminded == turn.is_reminded
      or if turn.is_reminded { deadline - 24h <= now < deadline } else { now < deadline - 24h }
  })
}

fn late_turns_are_fixed(before: State, after: State, now: Moment) -> Bool {
  after.turns.all_changes(before.turns, (_, old_row, new_row) => {
    old_row?.is_overdue(now) != true or new_row?.status == :dropped
  })
    and after.passages.all_changes(before.passages, (key, _, _) => {
      before.turns.get(key)?.is_overdue(now) != true
    })
}

fn no_turn_runs_out_early(before: State, after: State, now: Moment) -> Bool {
  after.turns.all_changes(before.turns, (_, old_row, new_row) => {
    new_row?.ran_out() != true or old_row?.is_overdue(now) == true
  })
}
