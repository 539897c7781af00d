// Choosing who gets a passage next.
import calls
import widgets/dialog
import widgets/toasts
import ../../src/lineup { Lineup }
import ../../src/passages { Writing }
import ../../src/relays { Player }
import ../../src/turns
import ./passage_views { Manuscript }
import ./relay_words { candidates, conflict_text, no_player_text, suggested }

// For an author, whose passage this locks.
pub view PassOn(relay_id: Text, own: Writing, upcoming: Lineup, on.close) {
  live decision = calls.deciding_on(own)
  var picked_id: Text? = none
  live next = next_player(upcoming, @picked_id)

  <dialog.Dialog aria-label="Pass it on" class="roomy" on.close={on.close()}>
    <form
      on.submit={
        await Server.turns.pass_on(relay_id, @decision.seen, @next?.id)
        toasts.show("Your passage is locked.", kind: :success)
        on.close()
      }
    >
      <h2>"Pass it on"</h2>
      <p class="muted">
        "This locks your passage for good. Here's how the next player will see it."
      </p>
      <Manuscript text={own.text} words={own.word_list} shows_glosses={true}/>
      if @next is some(player) {
        <Choices upcoming={upcoming} chosen_id={player.id} on.pick={@picked_id = value}/>
      } else {
        <p class="alert warning">{no_player_text(upcoming)}</p>
        <p>
          "You can lock it now. It waits for someone eligible to sign up, or for the relay to end."
        </p>
      }
      <footer>
        <button class="primary">
          if @next is some(player) { "Pass it to {player.name}" } else { "Lock my passage" }
        </button>
        <button type="button" on.click={on.close()}>"Keep writing"</button>
      </footer>
    </form>
  </dialog.Dialog>
}

// For a locked passage that nobody holds.
pub view HandOn(relay_id: Text, upcoming: Lineup) {
  var picked_id: Text? = none

  if next_player(upcoming, @picked_id) is some(player) {
    <form on.submit={await Server.turns.hand_on(relay_id, upcoming.latest.id, player.id)}>
      <Choices upcoming={upcoming} chosen_id={player.id} on.pick={@picked_id = value}/>
      <button class="primary">"Hand it to {player.name}"</button>
    </form>
  }
}

// The suggestion stands unless someone else has been picked, and is still eligible.
fn next_player(upcoming: Lineup, picked_id: Text?) -> Player? {
  picked = candidates(upcoming).first_where(it => it.player.id == picked_id and it.conflict is none)
  if picked is some(candidate) { candidate.player } else { suggested(upcoming) }
}

view Choices(upcoming: Lineup, chosen_id: Text, on.pick: Text) {
  <fieldset class="choices">
    <legend>"Who gets {upcoming.latest.language}?"</legend>
    for candidate in candidates(upcoming) key candidate.player.id {
      player = candidate.player
      <label>
        <input
          type="radio"
          name="next"
          aria-label={player.name}
          checked={player.id == chosen_id}
          disabled={candidate.conflict is not none}
          on.change={on.pick(player.id)}
        />
        <span>
          {player.name}
          if player.id == upcoming.suggested_id {
            " " <span class="badge primary">"Suggested"</span>
          }
          <small>
            if candidate.conflict is some(conflict) {
              "Knows {conflict_text(conflict, upcoming.latest.language)}"
            } else {
              "Will translate into {player.language}"
            }
          </small>
        </span>
      </label>
    }
  </fieldset>
}
