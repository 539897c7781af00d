import server/scenarios { checkpoint, wait }
import ./club { Club, dog, fox, new_club, the_admin }
import ./mail_helpers { last_mail, mail_counts }
import ./main { play }

with scenarios

test "the next player is sent a link, and none of the passage" {
  play(() => {
    Club { ann, bo, di, relay, .. } = new_club()
    bo.sign_up(relay)
    di.sign_up(relay)
    since = checkpoint()
    expect ann.pass(relay, fox, di.id) fails _
    ann.pass(relay, fox, bo.id)
    expect mail_counts(since) == [0, 1, 0, 0]
    expect last_mail(since, "Bo")
      == "The Fox\n\nThe text has been handed to you.\n\nhttps://app.example/relays/{relay}"
  })
}

test "the host is told when the text is left with nobody" {
  play(() => {
    Club { ann, bo, relay, .. } = new_club()
    bo.sign_up(relay)
    ann.pass(relay, fox, bo.id)
    since = checkpoint()
    if each(true, false) { bo.pass(relay, dog, none) } else { bo.drop(relay, bo.id) }
    expect mail_counts(since)[0] == 1 and last_mail(since, "Ann").contains("hand the text on")
  })
}

test "those who played or waited are told when the host or staff end the relay" {
  play(() => {
    Club { ann, bo, cy, relay, .. } = new_club()
    bo.sign_up(relay)
    cy.sign_up(relay)
    ann.pass(relay, fox, bo.id)
    wait(20s)
    since = checkpoint()
    if each(true, false) {
      ann.end(relay, bo.id)
    } else {
      ann.set_disabled(true)
      the_admin().end(relay, bo.id)
    }

    expect mail_counts(since) == [0, 1, 1, 0]
      and last_mail(since, "Cy").contains("how the story changed")
  })
}
