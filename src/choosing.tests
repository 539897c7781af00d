// Who is selected in the two forms that hand a passage over, while the queue changes under them.
import test_tabs { BrowserTab, css }
import server/scenarios { wait }
import ./club { Club, Member, fox, new_club }
import ./knowledge { learn }
import ./main { play }
import ./queue

with scenarios, test_tabs

// Long enough for a page to hear of someone else's change.
const catching_up = 15s

fn open_pass_on(author: Member, relay: Str) -> BrowserTab {
  author.write(relay, fox)
  tab = author.client.open_tab("/relays/{relay}")
  tab.click("Pass it on…")
  tab
}

fn leave(player: Member, relay: Str) { player.client.send(Server.queue.remove(relay, player.id)) }

const submit = "form:has(.choices) button.primary"

test "if the chosen player leaves, the dialog says so, and waits for another choice" {
  play(() => {
    Club { ann, bo, cy, relay, .. } = new_club()
    bo.sign_up(relay)
    cy.sign_up(relay)
    tab = open_pass_on(ann, relay)
    expect tab.is_checked("Bo")
    tab.click("Cy")
    leave(cy, relay)
    wait(catching_up)
    expect tab.count(css(".choices :checked")) == 0
    expect tab.is_visible("Cy can't take it, and is no longer waiting.")
    tab.click(css(submit))
    expect ann.progress(relay).my_part is :writing and tab.is_visible("Choose who goes next.")

    tab.click("Bo")
    tab.click("Pass it to Bo")
    expect bo.desk(relay).received?.text == fox.text
  })
}

test "a new suggestion doesn't move the selection" {
  play(() => {
    Club { ann, bo, cy, relay, .. } = new_club()
    bo.sign_up(relay)
    tab = open_pass_on(ann, relay)
    learn(cy.client, bo.language_id)
    cy.sign_up(relay)
    wait(catching_up)
    expect tab.has_text(css(".choices label", showing: "Suggested"), "Cy")
    expect tab.is_checked("Bo") and tab.is_visible("Pass it to Bo")
  })
}
