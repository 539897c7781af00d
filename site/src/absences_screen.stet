// The days on which a player can't take a turn.
import locale
import ../../src/absences { ShownAbsence }
import ./layout { Field, Shell }

view AwayDates() at "/away" in Shell {
  live mine = await Server.absences.mine()

  <title>"Away dates"</title>
  <header>
    <hgroup>
      <h1>"Away dates"</h1>
      <p>
        "You keep your place in every queue, and aren't handed a turn that would overlap these. A turn that you already hold stays yours."
      </p>
    </hgroup>
  </header>
  <div class="stack short-form">
    if @mine.is_empty() { <p class="empty">"You've listed no absence."</p> }
    <ul class="list" id="absences">
      for absence in @mine { <AbsenceRow absence={absence}/> }
    </ul>
    <form
      class="card"
      on.submit={
        _ = await Server.absences.add(form)
        form.reset()
      }
    >
      <h2>"Add an absence"</h2>
      <Field label="First day" name="first_day" type="date" required/>
      <Field label="Last day" name="last_day" type="date" required/>
      <p class="muted">
        "Both days are included, and are in UTC. Others see only that you're away, and the first day on which you could take the text."
      </p>
      <footer><button class="primary">"Add"</button></footer>
    </form>
  </div>
}

view AbsenceRow(absence: ShownAbsence) {
  live days = if absence.first_day == absence.last_day {
    locale.date(absence.first_day)
  } else {
    "{locale.date(absence.first_day)} to {locale.date(absence.last_day)}"
  }

  <li>
    <div>{@days}</div>
    <button
      class="ghost small"
      aria-label="Remove {@days}"
      on.click={await Server.absences.remove(absence.id)}
    >
      "Remove"
    </button>
  </li>
}
