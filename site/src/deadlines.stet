// How long a turn lasts, and when one ends.
import locale
import ../../src/relays { Progress }

// This follows a sentence, and is in the reader's time zone. It's empty if there's no deadline.
pub view Due(deadline: Moment?) {
  if deadline is some(moment) {
    " Due by " <time datetime="{moment}">{locale.date_time(moment)}</time> "."
  }
}

pub view TurnLength(relay: Progress) {
  <p id="turn-length">
    if relay.details.turn_days is some(days) {
      "Each player gets {days} days, and then the text moves on without them."
    } else {
      "There's no time limit on a turn."
    }
  </p>
}
