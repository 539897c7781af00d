// One relay, with a tab for each side of it that the reader may see.
import calls
import icons { Icon }
import widgets/dialog
import widgets/relative_time { RelativeTime }
import widgets/tabs
import ../../src/knowledge
import ../../src/lineup { Lineup }
import ../../src/passages
import ../../src/relays { Progress }
import ../../src/story
import ../../src/turns
import ./desk { MyDesk }
import ./layout { Shell }
import ./lineup_sentences { conflict_text }
import ./relay_facts { holder }
import ./relay_forms { EditRelay }
import ./reveal { Reveal }
import ./route { Route }
import ./standing { Standing }

table Tab | label: Str {
  story   | "The story"
  route   | "Route"
  desk    | "Your desk"
}

// The first is the one that's open until the reader chooses.
fn tabs_for(relay: Progress) -> List<Tab> {
  running: List<Tab> = match relay.my_part {
    :writing => [:desk, :route]
    :passed | :dropped => [:route, :desk]
    :watching | :waiting => [:route]
  }

  if relay.ended_at is none { running } else { [Tab.story] + running }
}

view RelayScreen(id: Text, edit tab: Tab? = none) at "/relays/{id}" in Shell {
  live relay = await Server.relays.one(id)
  live may_end = await Server.relays.may_end(id)
  live upcoming = await Server.lineup.next(id)
  live mine = await Server.knowledge.mine()
  live desk = await Server.passages.desk(id)
  live chapters = await Server.story.chapters(id)
  live offered = tabs_for(@relay)
  live shown = @offered.first_where(it => it == @tab) else @offered[0]
  var is_editing = false

  <title>{@relay.details.title}</title>
  <header>
    <hgroup>
      <h1 class="written">{@relay.details.title}</h1>
      <p>
        "Hosted by {@relay.host}"
        if @relay.ended_at is some(time) { " · ended " <RelativeTime at={time} is_past={true}/> }
      </p>
    </hgroup>
    if @may_end {
      <div class="row">
        if @relay.is_host {
          <button class="ghost" on.click={@is_editing = true}>
            <Icon name={icons.pencil}/>"Edit"
          </button>
        } else {
          <span class="muted">"Its host is disabled."</span>
        }
        <EndButton relay={@relay} on.end={@tab = none}/>
      </div>
    }
  </header>
  if not @relay.details.about.is_blank() { <p class="written">{@relay.details.about}</p> }
  if @upcoming is some(next) { <LateConflict relay={@relay} upcoming={next}/> }
  <tabs.Tabs
    id="relay"
    aria-label="This relay"
    items={@offered}
    selected={@shown}
    on.select={@tab = value}
  >
    view label(it) { {it.label} }
  </tabs.Tabs>
  <tabs.Panel id="relay">
    match @shown {
      :story => <Reveal chapters={@chapters}/>
      :route => <div class="with-aside">
        <Route relay={@relay} upcoming={@upcoming}/>
        if @upcoming is some(next) {
          <Standing relay={@relay} upcoming={next} invented={@mine.invented}/>
        }
      </div>
      :desk => if @relay.turns.first_where(turn => turn.player.is_me) is some(turn) {
        <MyDesk relay={@relay} turn={turn} desk={@desk} upcoming={@upcoming}/>
      }
    }
  </tabs.Panel>
  if @is_editing {
    <EditRelay relay={@relay} on.close={@is_editing = false}/>
  }
}

// The catalog can be corrected after a text is handed over, which may show that it shouldn't have
// been.
view LateConflict(relay: Progress, upcoming: Lineup) {
  conflict = upcoming.holder_conflict else return
  source = relay.turns.last_where(turn => turn.status is :passed) else return

  <p class="alert warning">
    "Since the text was handed over, it has turned out that {upcoming.latest.name} knows {conflict_text(conflict, source.player.language)}. They can give up the turn, or the host can take it back."
  </p>
}

view EndButton(relay: Progress, on.end) {
  live decision = calls.deciding_on(holder(relay)?.player.id)

  <button
    on.click={
      if await dialog.confirm(
        "End this relay?",
        consequences(relay),
        accept: "End it and show the story",
      ) {
        await Server.turns.end_relay(relay.id, @decision.seen)
        await on.end()
      }
    }
  >
    <Icon name={icons.flag}/>"End the relay"
  </button>
}

fn consequences(relay: Progress) -> Text {
  var text = "Everyone will see every passage that was passed on. This can't be undone."
  if holder(relay) is some(turn) {
    text += " {turn.player.name} is still writing, and that draft will be left out."
  }

  if not relay.waiting.is_empty() {
    text += " {relay.waiting.size.with_noun("player", "players")} won't get a turn."
  }

  text
}
