// One relay, with a tab for each side of it that the reader may see.
import icons { Icon }
import widgets/tabs
import ../../src/knowledge
import ../../src/lineup { Lineup }
import ../../src/passages
import ../../src/relays { Progress }
import ./desk { MyDesk }
import ./layout { Shell }
import ./relay_forms { EditRelay }
import ./relay_words { conflict_text }
import ./route { Route }
import ./standing { Standing }

table Tab | label: Str {
  route | "Route"
  desk | "Your desk"
}

// The first is the one that's open until the reader chooses.
fn tabs_for(relay: Progress) -> List<Tab> {
  match relay.my_part {
    :writing => [:desk, :route]
    :passed | :dropped => [:route, :desk]
    :watching | :waiting => [:route]
  }
}

view RelayScreen(id: Text, edit tab: Tab? = none) at "/relays/{id}" in Shell {
  live relay = await Server.relays.one(id)
  live upcoming = await Server.lineup.next(id)
  live mine = await Server.knowledge.mine()
  live desk = await Server.passages.desk(id)
  live offered = tabs_for(@relay)
  live shown = @offered.first_where(it => it == @tab) else @offered[0]
  var is_editing = false

  <title>{@relay.details.title}</title>
  <header>
    <hgroup>
      <h1 class="written">{@relay.details.title}</h1>
      <p>"Hosted by {@relay.host}"</p>
    </hgroup>
    if @relay.is_host and @relay.ended_at is none {
      <div class="row">
        <button class="ghost" on.click={@is_editing = true}>
          <Icon name={icons.pencil}/>"Edit"
        </button>
      </div>
    }
  </header>
  if not @relay.details.about.is_blank() { <p class="written">{@relay.details.about}</p> }
  if @upcoming is some(next) { <LateConflict relay={@relay} upcoming={next}/> }
  <tabs.Tabs id="relay" aria-label="This relay" items={@offered} selected={@shown} on.select={@tab = value}>
    view label(it) { {it.label} }
  </tabs.Tabs>
  <tabs.Panel id="relay">
    match @shown {
      :route =>
        <div class="with-aside">
          <Route relay={@relay} upcoming={@upcoming}/>
          if @upcoming is some(next) {
            <Standing relay={@relay} upcoming={next} invented={@mine.invented}/>
          }
        </div>
      :desk =>
        if @relay.turns.first_where(turn => turn.player.is_me) is some(turn) {
          <MyDesk relay={@relay} turn={turn} desk={@desk} upcoming={@upcoming}/>
        }
    }
  </tabs.Panel>
  if @is_editing {
    <EditRelay relay={@relay} on.close={@is_editing = false}/>
  }
}

// The catalog can be corrected after a text is handed over, which may show that it shouldn't have been.
view LateConflict(relay: Progress, upcoming: Lineup) {
  conflict = upcoming.holder_conflict else return
  source = relay.turns.last_where(turn => turn.status is :passed) else return
  <p class="alert warning">
    "Since the text was handed over, it has turned out that {upcoming.latest.name} knows {conflict_text(conflict, source.player.language)}. They can give up the turn, or the host can take it back."
  </p>
}
