import server/scenarios { anonymous }
import ./club { Club, new_club }
import ./main { play }

with scenarios

test "a relay begins with its host's turn, and anyone who is signed in can watch" {
  play(() => {
    Club { ann, bo, relay, .. } = new_club()
    seen = bo.progress(relay)
    expect seen.host == "Ann" and not seen.is_host and seen.my_part is :watching
    expect seen.turns.map(turn => (turn.player.language, turn.status)) == [("Velish", :writing)]
    expect ann.progress(relay).my_part is :writing
    expect anonymous().send(Server.relays.one(relay)) fails e and e.kind is :signed_out
  })
}

test "a host opens in a language that they invented, and runs at most ten relays" {
  play(() => {
    Club { ann, bo, .. } = new_club()
    expect ann.client.send(Server.relays.start(bo.language_id, RelayDetails {
      title: "Owl",
    })) fails e and e.message == "Choose a language that you invented."

    for _ in 2..=10 { _ = ann.start("Owl") }
    expect ann.start("Owl") fails e and e.message.contains("End one first")
    _ = bo.start("Hare")
    expect bo.client.send(Server.relays.running())[0].details.title == "Hare"
  })
}

test "only the host can retitle a relay" {
  play(() => {
    Club { ann, bo, relay, .. } = new_club()
    retitle = Server.relays.update(
      relay,
      Edit.of(RelayDetails { title: "The Fox" }, RelayDetails { title: "Owl" }),
    )
    expect bo.client.send(retitle) fails e and e.message == "Only the host can do that."
    _ = ann.client.send(retitle)
    expect bo.progress(relay).details.title == "Owl"
  })
}
