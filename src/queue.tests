import server/members
import server/rules
import server/saved_state
import server/scenarios { kill, start }
import ./account { signed_in }
import ./catalog_helpers { invent }
import ./club { Club, Member, fox, new_club }
import ./main { play, play_with }
import ./state { database }

with scenarios

test "the queue is in the order of signing up, which a change of language doesn't alter" {
  play(() => {
    Club { bo, cy, relay, .. } = new_club()
    cy.sign_up(relay)
    bo.sign_up(relay)
    cy.client.send(Server.queue.sign_up(relay, invent(cy.client, "High Kethri")))
    expect bo.progress(relay).waiting.map(it => it.language) == ["High Kethri", "Oru"]
  })
}

test "a player signs up with their own language, and not after their turn has begun" {
  play(() => {
    Club { ann, bo, cy, relay, .. } = new_club()
    expect bo.client.send(Server.queue.sign_up(relay, cy.language_id)) fails e
      and e.message == "Choose a language that you invented."
    expect ann.sign_up(relay) fails e and e.message.contains("already been given your turn")
    expect bo.sign_up("nothing") fails e and e.kind is :not_found
  })
}

test "a player leaves the queue, or the host removes them, but nobody else can" {
  play(() => {
    Club { ann, bo, cy, relay, .. } = new_club()
    bo.sign_up(relay)
    expect cy.remove(relay, bo.id) fails e and e.kind is :forbidden
    remover = if each(true, false) { ann } else { copy bo }
    remover.remove(relay, bo.id)
    expect bo.progress(relay).my_part is :watching
  })
}

test "a disabled player leaves every queue, and has to sign up again once they're enabled" {
  play(() => {
    Club { ann, bo, cy, relay, .. } = new_club()
    (other, third) = (cy.start("The Owl"), cy.start("The Hare"))
    for id in [copy relay, copy other, copy third] { bo.sign_up(id) }
    cy.end(third, cy.id)
    bo.set_disabled(true)
    expect ann.progress(relay).waiting.is_empty() and ann.progress(other).waiting.is_empty()
    expect ann.progress(third).waiting.map(it => it.name) == ["Bo"]
    expect ann.lineup(relay).suggested_id is none
    expect ann.pass(relay, fox, bo.id) fails e and e.kind is :invalid
    ann.pass(relay, fox, none)

    bo.set_disabled(false)
    expect ann.progress(relay).waiting.is_empty() and ann.progress(other).waiting.is_empty()
    back = Member { ..bo, client: signed_in("Bo") }
    back.sign_up(relay)
    ann.hand_on(relay, ann.id, bo.id)
    expect back.desk(relay).received?.text == fox.text
  })
}

// `start(["DISABLE={id}"])` first leaves the data as an earlier release would have, with that
// player disabled and still waiting.
fn main_after_old_release() -> u8 {
  if Env.get("DISABLE") is some(id) {
    only_disable(id) catch e { panic("{e}") }
  }

  main.main()
}

fn only_disable(id: Str) {
  with saved_state.Store = database.open(state.store_options) {
    database.change(rules.no_caller(), (_, tx) => {
      members.disable(edit tx, id, members.allowed_by_app(), database)
    })

    database.close()
  }
}

test "a start takes a player whom an earlier release disabled out of running relays' queues" {
  play_with(main_after_old_release, () => {
    Club { ann, bo, cy, relay, .. } = new_club()
    ended = cy.start("The Owl")
    for id in [copy relay, copy ended] { bo.sign_up(id) }
    cy.sign_up(relay)
    cy.end(ended, cy.id)
    kill()
    start(["DISABLE={bo.id}"])
    expect ann.progress(relay).waiting.map(it => it.name) == ["Cy"]
    expect ann.lineup(relay).suggested_id == cy.id
    expect ann.progress(ended).waiting.map(it => it.name) == ["Bo"]
  })
}
