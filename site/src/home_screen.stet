// The first screen, which lists the relays.
import icons { Icon }
import ../../src/knowledge
import ../../src/relays { Progress }
import ./deadlines { Due }
import ./layout { Shell }
import ./relay_facts { holder, passage_count }
import ./relay_forms { NewRelay }

view Home(before: Text? = none) at "/" in Shell {
  live running = await Server.relays.running()
  live archive = await Server.relays.ended(before)
  live mine = await Server.knowledge.mine()
  var is_starting = false

  <header>
    <hgroup>
      <h1>"Relays"</h1>
      <p>"Sign up for one that's under way, or start a story of your own."</p>
    </hgroup>
    if not @mine.invented.is_empty() {
      <button class="primary" on.click={@is_starting = true}>
        <Icon name={icons.plus}/>"Start a relay"
      </button>
    }
  </header>
  if @mine.invented.is_empty() {
    <div class="callout">
      <Icon name={icons.feather}/>
      <p>"To play, register a language that you invented, and list the ones you know."</p>
      <a class="button primary" href="/my-languages">"Register your language"</a>
    </div>
  }
  for relay in @running if relay.my_part is :writing {
    <div class="callout">
      <Icon name={icons.flame}/>
      <p>
        "It's your turn in " <strong>{relay.details.title}</strong> "."
        <Due deadline={holder(relay)?.deadline}/>
      </p>
      <a class="button" href="/relays/{relay.id}">"Go to your desk"</a>
    </div>
  }
  for relay in @running if relay.is_host and holder(relay) is none {
    <div class="callout">
      <Icon name={icons.hourglass}/>
      <p>"Nobody holds the text in " <strong>{relay.details.title}</strong> "."</p>
      <a class="button" href="/relays/{relay.id}">"Hand it on, or end it"</a>
    </div>
  }
  <section id="running">
    <h2>"Under way"</h2>
    if @running.is_empty() { <p class="empty">"No relay is under way."</p> }
    <ul class="tiles">
      for relay in @running { <RelayTile relay={relay}/> }
    </ul>
  </section>
  <section id="ended">
    <h2>"Finished stories"</h2>
    if @archive.relays.is_empty() {
      <p class="empty">"When a host ends a relay, everyone can read it here."</p>
    }
    <ul class="tiles">
      for relay in @archive.relays { <RelayTile relay={relay}/> }
    </ul>
    <nav class="row">
      if before is not none { <a href="/">"Newest stories"</a> }
      if @archive.next is some(next) { <a href="/?before={next}" class="end">"Older stories"</a> }
    </nav>
  </section>
  if @is_starting {
    <NewRelay invented={@mine.invented} on.close={@is_starting = false}/>
  }
}

view RelayTile(relay: Progress) {
  live chain = relay.turns.filter(turn => turn.status != :dropped)

  <li>
    <a class="card tile" href="/relays/{relay.id}">
      <strong>{relay.details.title}</strong>
      <span class="muted">"Hosted by {relay.host}"</span>
      <span class="beads" aria-hidden="true">
        for turn in @chain key turn.player.id { <i class={turn.status.name}></i> }
        if relay.ended_at is none {
          for player in relay.waiting { <i></i> }
        }
      </span>
      <span class="summary">{summary(relay)}</span>
      if standing(relay) is some(label) { <span class="badge primary">{label}</span> }
    </a>
  </li>
}

fn summary(relay: Progress) -> Text {
  passages = passage_count(relay).with_noun("passage", "passages")
  if relay.ended_at is not none { return passages }
  place = if holder(relay) is some(turn) { "with {turn.player.name}" } else { "nobody holds it" }
  "{passages} · {relay.waiting.size} waiting · {place}"
}

fn standing(relay: Progress) -> Str? {
  match relay.my_part {
    :writing => "Your turn"
    :waiting if relay.ended_at is none => "You're waiting"
    _ if relay.is_host => "Your relay"
    :passed => "You played"
    else => none
  }
}
