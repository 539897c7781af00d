import server/scenarios { Checkpoint, checkpoint, kill, set_peer, start, wait }
import ./absences
import ./account { signed_in }
import ./catalog_helpers { learn, set_parent }
import ./club { Club, Member, dog, fox, march, member, new_club, race, timed_club, wait_until }
import ./mail_helpers { mail_counts }
import ./main { play }
import ./queue
import ./knowledge

with scenarios

// Counts the mails that have told Ann that someone can take the text now.
fn times_told(since: Checkpoint) -> Int {
  wait(20s)
  since.outgoing_calls("MAIL Ann@example.com").count(it => it.contains("but now someone can"))
}

test "the host is told once when someone eligible signs up, and no turn length means no deadline" {
  play(() => {
    Club { ann, bo, cy, di, relay } = new_club()
    since = checkpoint()
    ann.pass(relay, fox, none)
    di.sign_up(relay)
    wait(1h)
    expect mail_counts(since) == [0, 0, 0, 0]
    bo.sign_up(relay)
    expect times_told(since) == 1
    cy.sign_up(relay)
    wait(1h)
    expect mail_counts(since) == [1, 0, 0, 0]

    ann.hand_on(relay, ann.id, bo.id)
    wait(24h * 60)
    expect mail_counts(since) == [1, 1, 0, 0]
    expect Member { ..bo, client: signed_in("Bo") }.progress(relay).my_part is :writing
  })
}

test "the host is told when an absence ends, and the passage waits for them to hand it on" {
  play(() => {
    Club { ann, bo, di, relay, .. } = timed_club()
    for player in [copy bo, di] { player.sign_up(relay) }
    bo.go_away(1, 10)
    since = checkpoint()
    ann.pass(relay, fox, none)
    wait_until(10, "23:59")
    expect mail_counts(since) == [0, 0, 0, 0]
    wait_until(11, "00:01")
    expect times_told(since) == 1
    kill()
    start([])
    wait_until(18, "15:00")
    expect mail_counts(since) == [1, 0, 0, 0] and bo.progress(relay).my_part is :waiting
    ann.hand_on(relay, ann.id, bo.id)
    expect ann.deadline(relay) == march(21, "15:00")
  })
}

type Reason = forgetting | correction | removed_absence | shorter_turns | absence_over_while_stopped

test "the host is told whatever the reason, even if it's their own doing" (reason: Reason) {
  play(() => {
    Club { ann, bo, cy, di, relay } = timed_club()
    for player in [copy bo, copy cy, di] { player.sign_up(relay) }
    absence = bo.go_away(4, 10)
    learn(cy.client, ann.language_id)
    since = checkpoint()
    ann.pass(relay, fox, none)
    expect times_told(since) == 0
    match reason {
      :forgetting => cy.client.send(Server.knowledge.set_known(ann.language_id, false))
      :correction => set_parent(ann.client, ann.language_id, none)
      :removed_absence => bo.client.send(Server.absences.remove(absence))
      :shorter_turns => ann.set_turn_days(relay, 2)
      :absence_over_while_stopped => {
        kill()
        wait_until(12, "12:00")
        start([])
      }
    }

    expect times_told(since) == 1
  })
}

test "a passage counts only once it's stuck, and then once until the next hand-over" {
  play(() => {
    Club { ann, bo, cy, relay, .. } = new_club()
    for player in [copy bo, copy cy] { player.sign_up(relay) }
    since = checkpoint()
    ann.pass(relay, fox, bo.id)
    ann.drop(relay, bo.id)
    wait(48h)
    expect times_told(since) == 0
    for _ in 0..2 {
      cy.leave(relay)
      wait(1s)
      cy.sign_up(relay)
      expect times_told(since) == 1
    }

    ann.hand_on(relay, ann.id, cy.id)
    cy.pass(relay, dog, none)
    member("Ed", "Yun").sign_up(relay)
    expect times_told(since) == 2
  })
}

test "the host isn't told of a passage that has been handed on since, or of a relay that has ended" {
  play(() => {
    Club { ann, bo, relay, .. } = new_club()
    ann.pass(relay, fox, none)
    set_peer("smtp", :down)
    bo.sign_up(relay)
    wait(1m)
    if each(true, false) { ann.hand_on(relay, ann.id, bo.id) } else { ann.end(relay, none) }
    since = checkpoint()
    set_peer("smtp", :ok)
    wait(1h)
    expect times_told(since) == 0
  })
}

test "several players who sign up at once bring one mail" {
  play(() => {
    Club { ann, bo, cy, relay, .. } = new_club()
    ann.pass(relay, fox, none)
    since = checkpoint()
    attempts = [bo, cy].map(it => (copy it, Server.queue.sign_up(relay, it.language_id)))
    expect simulate(only: [], () => race(attempts)) == [true, true]
    expect times_told(since) == 1
  })
}
