import server/scenarios
import ./club { Club, new_club }
import ./languages { invent }
import ./main { play }

with scenarios

test "the queue is in the order of signing up, which a change of language doesn't alter" {
  play(() => {
    Club { bo, cy, relay, .. } = new_club()
    cy.sign_up(relay)
    bo.sign_up(relay)
    cy.client.send(Server.queue.sign_up(relay, invent(cy.client, "High Kethri")))
    expect bo.progress(relay).waiting.map(it => it.language) == ["High Kethri", "Oru"]
  })
}

test "a player signs up with their own language, and not after their turn has begun" {
  play(() => {
    Club { ann, bo, cy, relay, .. } = new_club()
    expect bo.client.send(Server.queue.sign_up(relay, cy.language_id)) fails e
      and e.message == "Choose a language that you invented."
    expect ann.sign_up(relay) fails e and e.message.contains("already been given your turn")
    expect bo.sign_up("nothing") fails e and e.kind is :not_found
  })
}

test "a player leaves the queue, or the host removes them, but nobody else can" {
  play(() => {
    Club { ann, bo, cy, relay, .. } = new_club()
    bo.sign_up(relay)
    expect cy.client.send(Server.queue.remove(relay, bo.id)) fails e and e.kind is :forbidden
    remover = if each(true, false) { ann } else { copy bo }
    remover.client.send(Server.queue.remove(relay, bo.id))
    expect bo.progress(relay).my_part is :watching
  })
}
