import server/scenarios
import ./club { Club, new_club }
import ./main { play }

with scenarios

test "the player who holds the text keeps a draft, which nobody else sees" {
  play(() => {
    Club { ann, bo, relay, .. } = new_club()
    ann.write(relay, Writing { text: "Sa miren" })
    expect ann.desk(relay) == Desk { received: none, own: Writing { text: "Sa miren" } }
    expect bo.desk(relay) == Desk { received: none, own: Writing {} }
  })
}

test "a player can't write before their turn" {
  play(() => {
    Club { bo, relay, .. } = new_club()
    bo.sign_up(relay)
    expect bo.write(relay, Writing { text: "Puka" }) fails e and e.message == "It isn't your turn."
  })
}

test "a draft from another device isn't overwritten" {
  play(() => {
    Club { ann, relay, .. } = new_club()
    ann.write(relay, Writing { text: "From the laptop" })
    from_phone =
      Server.passages.save(relay, Edit.of(Writing {}, Writing { text: "From the phone" }))
    expect ann.client.send(from_phone) fails _
    expect ann.desk(relay).own.text == "From the laptop"
  })
}
