// The rules about a turn's deadline.
part of state

fn deadlines_follow_the_turn_length(before: State, after: State, time: ChangeTime) -> Bool {
  after.turns.all_changes(before.turns, (key, was, now) => {
    if was is not none { return true }
    turn = now else return true
    if turn.source_id is none { return turn.deadline is none }
    turn.deadline == before.relays.get(key.0)?.deadline_from(time)
  })
}

fn only_hosts_extend_deadlines(before: State, after: State, user_id: Str, time: Moment) -> Bool {
  after.turns.all_changes(before.turns, (key, was, now) => {
    if was is none or now?.deadline == was?.deadline { return true }
    earlier = was?.deadline else return false
    later = now?.deadline else return false
    time < earlier < later and before.is_host(key.0, user_id)
  })
}

fn each_deadline_has_one_reminder(before: State, after: State, time: Moment) -> Bool {
  after.turns.all_changes(before.turns, (_, was, now) => {
    turn = now else return true
    deadline = turn.deadline else return true
    if was?.deadline != deadline { return not turn.is_reminded }
    was?.is_reminded == turn.is_reminded
      or if turn.is_reminded { deadline - 24h <= time < deadline } else { time < deadline - 24h }
  })
}

fn late_turns_are_fixed(before: State, after: State, time: Moment) -> Bool {
  after.turns.all_changes(before.turns, (_, was, now) => {
    was?.is_overdue(time) != true or now?.status == :dropped
  })
    and after.passages.all_changes(before.passages, (key, _, _) => {
      before.turns.get(key)?.is_overdue(time) != true
    })
}

fn no_turn_runs_out_early(before: State, after: State, time: Moment) -> Bool {
  after.turns.all_changes(before.turns, (_, was, now) => {
    now?.ran_out() != true or was?.is_overdue(time) == true
  })
}
