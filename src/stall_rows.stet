// A running relay has a stall, under its id, while nobody holds its newest passage. So a stall
// lasts from one turn's end until the next hand-over.
part of state

// A passage is `stuck` if nobody could take it when it was last reviewed. It's `told` once it has
// gained someone who can, and the host has been mailed.
pub type StallStage = takeable | stuck | told

pub data Stall { stage: StallStage, review_at: Moment }

pub data StallIndexes { review: store.Due }

pub StallIndexes is store.Indexes<Text, Stall> {
  fn add_keys(edit self, _id: Text, stall: Stall) {
    if stall.stage != :told { @review.add(stall.review_at) }
  }
}

pub fn State.is_stalled(self, relay_id: Str) -> Bool {
  not @has_ended(relay_id) and @latest_turn(relay_id) is some((_, turn)) and turn.status == :passed
}

// ## Rules

fn guard_stalls(before: State, after: State, edit tx: saved_state.Tx) {
  tx.guard_rule(
    "a host is told of a stuck passage at most once between hand-overs",
    hosts_are_told_once(before, after),
  )
}

fn hosts_are_told_once(before: State, after: State) -> Bool {
  after.stalls.all_changes(before.stalls, (relay_id, old_row, new_row) => {
    old_row?.stage != :told
      or new_row?.stage == :told
      or (new_row is none and not after.is_stalled(relay_id))
  })
}
