// Who is selected in the two forms that hand a passage over, while the queue changes under them.
import random
import test_tabs { BrowserTab, css, role }
import server/scenarios { wait }
import ./catalog_helpers { learn }
import ./club { Club, Member, fox, member, new_club }
import ./main { play }
import ./knowledge

with scenarios, test_tabs

// Long enough for a page to hear of someone else's change.
const catching_up = 15s

fn open_pass_on(author: Member, relay: Str) -> BrowserTab {
  author.write(relay, fox)
  tab = author.client.open_tab("/relays/{relay}")
  tab.click("Pass it on…")
  tab
}

const submit = "form:has(.choices) button.primary"

test "if the chosen player leaves, the dialog says so, and waits for another choice" {
  play(() => {
    Club { ann, bo, cy, relay, .. } = new_club()
    bo.sign_up(relay)
    cy.sign_up(relay)
    tab = open_pass_on(ann, relay)
    expect tab.is_checked("Bo")
    tab.click("Cy")
    cy.leave(relay)
    wait(catching_up)
    expect tab.count(css(".choices :checked")) == 0
    expect tab.is_visible("Cy can't take it, and is no longer waiting.")
    tab.click(css(submit))
    expect ann.progress(relay).my_part is :writing and tab.is_visible("Choose who goes next.")

    tab.click("Bo")
    expect not tab.is_visible("Choose who goes next.")
    tab.click("Pass it to Bo")
    expect bo.desk(relay).received?.text == fox.text
  })
}

test "a new suggestion doesn't move the selection" {
  play(() => {
    Club { ann, bo, cy, relay, .. } = new_club()
    bo.sign_up(relay)
    tab = open_pass_on(ann, relay)
    learn(cy.client, bo.language_id)
    cy.sign_up(relay)
    wait(catching_up)
    expect tab.has_text(css(".choices label", showing: "Suggested"), "Cy")
    expect tab.is_checked("Bo") and tab.is_visible("Pass it to Bo")
  })
}

test "a dialog that had nobody to offer needs a choice, and can lock again if they're ruled out" {
  play(() => {
    Club { ann, bo, relay, .. } = new_club()
    tab = open_pass_on(ann, relay)
    bo.sign_up(relay)
    wait(catching_up)
    tab.click(css(submit))
    expect ann.progress(relay).my_part is :writing and not tab.is_checked("Bo")

    tab.click("Bo")
    learn(bo.client, ann.language_id)
    wait(catching_up)
    expect tab.is_visible("Bo can't take it, and knows Velish itself.")
    tab.click("Lock my passage")
    expect ann.progress(relay).my_part is :passed and bo.progress(relay).my_part is :waiting
  })
}

test "the form for a locked passage doesn't start over when its only player leaves" {
  play(() => {
    Club { ann, bo, cy, relay, .. } = new_club()
    ann.pass(relay, fox, none)
    bo.sign_up(relay)
    tab = ann.client.open_tab("/relays/{relay}")
    bo.leave(relay)
    wait(catching_up)
    expect tab.is_visible("Bo can't take it, and is no longer waiting.")

    cy.sign_up(relay)
    bo.sign_up(relay)
    wait(catching_up)
    expect tab.is_visible("Bo couldn't take it for a while, so choose again.")
    tab.click("Hand it on")
    expect ann.progress(relay).turns.size == 1 and tab.count(css(".choices :checked")) == 0
  })
}

const names: List<Text> = ["Bo", "Cy", "Ed"]

// What a form should show. `lost` was selected until they couldn't take the passage.
data Model { has_begun: Bool, selected: Int? = none, lost: Int? = none }

fn Model.follow(edit self, eligible: [Int], suggested: Int?) {
  if not @has_begun and suggested is not none {
    self = Model { has_begun: true, selected: suggested }
  }

  if @selected is some(player) and not eligible.has(player) {
    self = Model { has_begun: true, lost: player }
  }
}

// Ann's passage, with the players who might take it.
data Table { ann: Member, relay: Text, players: List<Member> }

// A player comes or goes, or learns or forgets Ann's language or another player's.
fn Table.stir(self, edit rng: random.Rng) {
  player = @players[rng.below(@players.size)]
  other = if rng.below(2) == 0 { @ann } else { @players[rng.below(@players.size)] }
  if rng.below(3) == 0 and other.id != player.id {
    is_known = player.client.send(Server.knowledge.speakers(other.language_id)).any(it => it.is_me)
    player.client.send(Server.knowledge.set_known(other.language_id, not is_known))
  } else if player.progress(@relay).my_part is :waiting {
    player.leave(@relay)
  } else {
    player.sign_up(@relay)
  }
}

// Returns who is eligible, and who is suggested.
fn Table.offer(self) -> (List<Int>, Int?) {
  lineup = @ann.lineup(@relay)
  eligible = (lineup.planned + lineup.left_out)
    .filter(it => it.conflict is none)
    .filter_map(it => names.find(it.player.name))
  (eligible, @players.find_where(it => it.id == lineup.suggested_id))
}

test "a passage goes to the first suggestion or to whoever was picked, and to nobody else" (
  is_dialog: Bool,
  seed: u32,
) {
  set_time_limit(2m)
  play(() => {
    Club { ann, bo, cy, relay, .. } = new_club()
    table = Table { ann, relay, players: [bo, cy, member("Ed", "Yun")] }
    var rng = random.new(seed), model = Model { has_begun: is_dialog }
    if not is_dialog { ann.pass(relay, fox, none) }
    for _ in 0..rng.below(4) { table.stir(edit rng) }
    if is_dialog { model.selected = table.offer().1 }
    tab = if is_dialog { open_pass_on(ann, relay) } else { ann.client.open_tab("/relays/{relay}") }
    for step in 0..12 {
      if step > 0 { table.stir(edit rng) }
      wait(catching_up)
      (eligible, suggested) = table.offer()
      model.follow(eligible, suggested)
      if not eligible.is_empty() and rng.below(4) == 0 {
        picked = eligible[rng.below(eligible.size)]
        tab.click(role(:radio, names[picked]))
        model = Model { has_begun: true, selected: picked }
      }

      for player, name in names {
        is_selected = tab.count(css(".choices [aria-label={name}]:checked")) == 1
        is_named = tab.count(css("[role=alert]", showing: name)) == 1
        expect (step, name, is_selected, is_named)
          == (step, name, model.selected == player, model.lost == player)
      }
    }

    is_stranded = table.offer().0.is_empty()
    if not is_stranded { tab.click(css(submit)) } else if is_dialog { tab.click("Lock my passage") }

    expect table.players.find_where(it => it.desk(relay).received is not none) == model.selected
    expect (ann.progress(relay).my_part is :passed)
      == (not is_dialog or is_stranded or model.selected is not none)
  })
}
