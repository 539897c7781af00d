// One relay.
import icons { Icon }
import ../../src/knowledge
import ../../src/lineup
import ../../src/relays
import ./layout { Shell }
import ./relay_forms { EditRelay }
import ./route { Route }
import ./standing { Standing }

view RelayScreen(id: Text) at "/relays/{id}" in Shell {
  live relay = await Server.relays.one(id)
  live upcoming = await Server.lineup.next(id)
  live mine = await Server.knowledge.mine()
  var is_editing = false

  <title>{@relay.details.title}</title>
  <header>
    <hgroup>
      <h1 class="written">{@relay.details.title}</h1>
      <p>"Hosted by {@relay.host}"</p>
    </hgroup>
    if @relay.is_host and @relay.ended_at is none {
      <div class="row">
        <button class="ghost" on.click={@is_editing = true}>
          <Icon name={icons.pencil}/>"Edit"
        </button>
      </div>
    }
  </header>
  if not @relay.details.about.is_blank() { <p class="written">{@relay.details.about}</p> }
  <div class="with-aside">
    <Route relay={@relay} upcoming={@upcoming}/>
    if @upcoming is some(next) {
      <Standing relay={@relay} upcoming={next} invented={@mine.invented}/>
    }
  </div>
  if @is_editing {
    <EditRelay relay={@relay} on.close={@is_editing = false}/>
  }
}
