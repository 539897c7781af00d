// Beside a relay's route: who goes next, and where the reader stands.
import ../../src/languages { Listed }
import ../../src/lineup { Lineup }
import ../../src/queue
import ../../src/relays { Player, Progress }
import ./deadlines { TurnLength }
import ./handing { HandOn }
import ./lineup_sentences { no_player_text }
import ./relay_facts { suggested }
import ./relay_forms { LanguageChoice }

pub view Standing(relay: Progress, upcoming: Lineup, invented: [Listed]) {
  <aside class="stack">
    <div class="card stack" id="next">
      <h2>"Who's next"</h2>
      if upcoming.may_hand_on {
        <HandOn relay_id={relay.id} upcoming={upcoming}/>
      } else if suggested(upcoming) is some(player) {
        <p>
          "We suggest " <strong>{player.name}</strong>
          ", who knows nothing related to {upcoming.latest.language}."
        </p>
      } else {
        <p class="alert warning">{no_player_text(upcoming)}</p>
      }
    </div>
    <div class="card stack" id="my-part">
      <h2>"Your part"</h2>
      if relay.my_part is :watching | :waiting { <TurnLength relay={relay}/> }
      match relay.my_part {
        :watching => <SignUp relay_id={relay.id} invented={invented}/>
        :waiting => if relay.waiting.first_where(player => player.is_me) is some(me) {
          <Waiting relay_id={relay.id} me={me} invented={invented}/>
        }
        :writing => <p>"It's your turn. Your passage is at your desk."</p>
        :passed => <p>"Your passage is locked. You'll see the others when the relay ends."</p>
        :dropped => <p>
          "Your turn ended without a passage. You can read the story when the relay ends."
        </p>
      }
    </div>
  </aside>
}

view SignUp(relay_id: Text, invented: [Listed]) {
  if invented.is_empty() {
    <p>"To play, you need a language of your own."</p>
    <a class="button primary" href="/my-languages">"Register your language"</a>
  } else {
    // allow(unchecked-edit): the field only suggests the player's first language.
    <form on.submit={await Server.queue.sign_up(relay_id, form)}>
      <LanguageChoice label="You'll translate into" invented={invented}/>
      <p class="muted">
        "First check " <a href="/my-languages">"the languages that you know"</a> " and "
        <a href="/away">"your away dates"</a> "."
      </p>
      <button class="primary">"Sign up"</button>
    </form>
  }
}

view Waiting(relay_id: Text, me: Player, invented: [Listed]) {
  <p>"You're waiting for a turn, and will translate into {me.language}."</p>
  if invented.size > 1 {
    // allow(unchecked-edit): it has one field, which only this player changes.
    <form on.submit={await Server.queue.sign_up(relay_id, form)}>
      <LanguageChoice label="Translate into" invented={invented} current_id={me.language_id}/>
      <button>"Change language"</button>
    </form>
  }
  <button on.click={await Server.queue.remove(relay_id, me.id)}>"Leave the queue"</button>
}
