// The rules about a turn's deadline.
part of state

fn deadlines_follow_the_turn_length(before: State, after: State, now: ChangeTime) -> Bool {
  after.turns.all_changes(before.turns, (key, old_row, new_row) => {
    if old_row is not none { return true }
    turn = new_row else return true
    if turn.source_id is none { return turn.deadline is none }
    turn.deadline == before.relays.get(key.0)?.deadline_from(now)
  })
}

fn only_hosts_extend_deadlines(before: State, after: State, user_id: Str, now: Moment) -> Bool {
  after.turns.all_changes(before.turns, (key, old_row, new_row) => {
    if old_row is none or new_row?.deadline == old_row?.deadline { return true }
    earlier = old_row?.deadline else return false
    later = new_row?.deadline else return false
    now < earlier < later and before.is_host(key.0, user_id)
  })
}

fn each_deadline_has_one_reminder(before: State, after: State, now: Moment) -> Bool {
  after.turns.all_changes(before.turns, (_, old_row, new_row) => {
    turn = new_row else return true
    deadline = turn.deadline else return true
    if old_row?.deadline != deadline { return not turn.is_reminded }
    old_row?.is_reminded == turn.is_reminded
      or if turn.is_reminded { deadline - 24h <= now < deadline } else { now < deadline - 24h }
  })
}

fn late_turns_are_fixed(before: State, after: State, now: Moment) -> Bool {
  after.turns.all_changes(before.turns, (_, old_row, new_row) => {
    old_row?.is_overdue(now) != true or new_row?.status == :dropped
  })
    and after.passages.all_changes(before.passages, (key, _, _) => {
      before.turns.get(key)?.is_overdue(now) != true
    })
}

fn no_turn_runs_out_early(before: State, after: State, now: Moment) -> Bool {
  after.turns.all_changes(before.turns, (_, old_row, new_row) => {
    new_row?.ran_out() != true or old_row?.is_overdue(now) == true
  })
}
