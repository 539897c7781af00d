// Choosing who gets a passage next.
import calls
import widgets/dialog
import widgets/toasts
import ../../src/lineup { Lineup }
import ../../src/passages { Writing }
import ../../src/relays { Player }
import ../../src/turns
import ./lineup_sentences { away_text, conflict_text, no_player_text }
import ./passage_views { Manuscript }
import ./relay_facts { can_go_next, candidates, suggested }

// For an author, whose passage this locks.
pub view PassOn(relay_id: Text, own: Writing, upcoming: Lineup, on.close) {
  live decision = calls.deciding_on(own)
  live choice = choosing(upcoming)

  <dialog.Dialog aria-label="Pass it on" class="roomy" on.close={on.close()}>
    <form
      on.submit={
        next_id = if upcoming.suggested_id is none { none } else { some(@choice.required_id()) }
        await Server.turns.pass_on(relay_id, @decision.seen, next_id)
        toasts.show("Your passage is locked.", kind: :success)
        on.close()
      }
    >
      <h2>"Pass it on"</h2>
      <p class="muted">
        "This locks your passage for good. Here's how the next player will see it."
      </p>
      <Manuscript text={own.text} list_text={own.word_list} shows_glosses={true}/>
      <Choices upcoming={upcoming} choice={@choice}/>
      if upcoming.free_first is not none {
        <p>"You can lock it now. It waits until you or the host hand it on, or the relay ends."</p>
      } else if upcoming.suggested_id is none {
        <p>
          "You can lock it now. It waits for someone eligible to sign up, or for the relay to end."
        </p>
      }
      <footer>
        <button class="primary">
          if @choice.selected is some(player) {
            "Pass it to {player.name}"
          } else if upcoming.suggested_id is none {
            "Lock my passage"
          } else {
            "Pass it on"
          }
        </button>
        <button type="button" on.click={on.close()}>"Keep writing"</button>
      </footer>
    </form>
  </dialog.Dialog>
}

// For a locked passage that nobody holds. Its form appears once someone can take it, and then
// stays, so that it doesn't start over on another suggestion.
pub view HandOn(relay_id: Text, upcoming: Lineup) {
  var has_appeared = false

  task keep_form {
    run while upcoming.suggested_id is not none

    @has_appeared = true
  }

  if @has_appeared or upcoming.suggested_id is not none {
    <p>"Nobody holds {upcoming.latest.name}'s passage."</p>
    <HandOnForm relay_id={relay_id} upcoming={upcoming}/>
  } else {
    <p class="alert warning">{no_player_text(upcoming)}</p>
  }
}

view HandOnForm(relay_id: Text, upcoming: Lineup) {
  live choice = choosing(upcoming)

  <form on.submit={await Server.turns.hand_on(relay_id, upcoming.latest.id, @choice.required_id())}>
    <Choices upcoming={upcoming} choice={@choice}/>
    if upcoming.suggested_id is not none {
      <button class="primary">
        if @choice.selected is some(player) { "Hand it to {player.name}" } else { "Hand it on" }
      </button>
    }
  </form>
}

// Starts on the suggested player, and then only `pick` selects anyone. A player who can't take the
// passage is lost, and isn't selected again just because they come back.
helper choosing(upcoming: Lineup) {
  var picked = suggested(upcoming)
  var was_lost = false

  live can_take = candidates(upcoming).any(it => it.player.id == @picked?.id and can_go_next(it))

  pub live selected: Player? = if @can_take and not @was_lost { @picked } else { none }
  pub live lost: Player? = if @selected is none { @picked } else { none }

  task remember_loss {
    run while not @can_take

    @was_lost = true
  }

  pub fn pick(player: Player) {
    @picked = player
    @was_lost = false
  }

  pub fn required_id() -> Text {
    @selected?.id else fail calls.invalid("Choose who goes next.", field: "next")
  }
}

fn loss_text(upcoming: Lineup, player: Player) -> Text {
  candidate = candidates(upcoming).first_where(it => it.player.id == player.id)
    else return "{player.name} can't take it, and is no longer waiting."
  if can_go_next(candidate) {
    return "{player.name} couldn't take it for a while, so choose again."
  }

  conflict = candidate.conflict else return "{player.name} can't take it, and is away."
  "{player.name} can't take it, and knows {conflict_text(conflict, upcoming.latest.language)}."
}

view Choices(upcoming: Lineup, choice: choosing) {
  if choice.lost is some(player) {
    <p class="alert warning" role="alert">{loss_text(upcoming, player)}</p>
  }
  if upcoming.suggested_id is none {
    <p class="alert warning">{no_player_text(upcoming)}</p>
    return
  }
  <fieldset class="choices" name="next">
    <legend>"Who gets {upcoming.latest.language}?"</legend>
    for candidate in candidates(upcoming) key candidate.player.id {
      player = candidate.player
      <label>
        <input
          type="radio"
          name="next"
          aria-label={player.name}
          checked={player.id == choice.selected?.id}
          disabled={not can_go_next(candidate)}
          on.change={choice.pick(player)}
        />
        <span>
          {player.name}
          if player.id == upcoming.suggested_id {
            " " <span class="badge primary">"Suggested"</span>
          }
          <small>
            if candidate.conflict is some(conflict) {
              "Knows {conflict_text(conflict, upcoming.latest.language)}"
            } else if candidate.away is some(away) {
              {away_text(away)}
            } else {
              "Will translate into {player.language}"
            }
          </small>
        </span>
      </label>
    }
  </fieldset>
}
