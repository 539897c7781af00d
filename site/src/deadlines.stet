// How long a turn lasts, and when one ends.
import locale
import widgets/dialog
import widgets/toasts
import ../../src/deadlines
import ../../src/relays { Progress, ShownTurn }
import ./layout { Field }

// This follows a sentence, and is in the reader's time zone. It's empty if there's no deadline.
pub view Due(deadline: Moment?) {
  if deadline is some(moment) {
    " Due by " <time datetime="{moment}">{locale.date_time(moment)}</time> "."
  }
}

pub view TurnLength(relay: Progress) {
  <p id="turn-length">
    if relay.details.turn_days is some(days) {
      "Each player gets {days} days, and then the text moves on without them."
    } else {
      "There's no time limit on a turn."
    }
  </p>
}

// For the host.
pub view MoreTime(relay_id: Text, turn: ShownTurn, on.close) {
  <dialog.Dialog aria-label="Give more time" on.close={on.close()}>
    <form
      on.submit={
        await Server.deadlines.extend(relay_id, turn.player.id, form)
        form.reset()
        toasts.show("{turn.player.name} has more time.", kind: :success)
        on.close()
      }
    >
      <h2>"Give {turn.player.name} more time"</h2>
      <p class="muted"><Due deadline={turn.deadline}/> " An extension can't be undone."</p>
      <Field label="Days to add" name="days" inputmode="numeric" required autofocus/>
      <footer>
        <button class="primary">"Extend the deadline"</button>
        <button type="button" on.click={on.close()}>"Cancel"</button>
      </footer>
    </form>
  </dialog.Dialog>
}
