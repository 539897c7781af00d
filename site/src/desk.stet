// A player's desk: the passage that they received, beside their own.
import icons { Icon }
import ../../src/access { Clue }
import ../../src/lineup { Lineup }
import ../../src/passages { Desk, Writing }
import ../../src/relays { Progress, ShownTurn }
import ./deadlines { Due }
import ./editor { Editor }
import ./handing { PassOn }
import ./passage_views { Aids, GlossSwitch, Manuscript }

pub view MyDesk(relay: Progress, turn: ShownTurn, desk: Desk, upcoming: Lineup?) {
  var is_passing = false
  live source = relay.turns.first_where(it => it.number == turn.number - 1 and it.status is :passed)

  <div class="desk">
    if desk.received is some(clue) and @source is some(from) {
      <Received clue={clue} from={from}/>
    } else {
      <OpeningAdvice/>
    }
    <div class="card stack" id="own">
      if turn.status is :writing {
        <h2>"Your passage"</h2>
        if turn.deadline is not none {
          <p class="alert">
            <span>
              <Due deadline={turn.deadline}/> " After that, you can't save or pass it on."
            </span>
          </p>
        }
        <Editor relay_id={relay.id} turn={turn} saved={desk.own} on.pass={@is_passing = true}/>
        if @is_passing and upcoming is some(next) {
          <PassOn
            relay_id={relay.id}
            own={desk.own}
            upcoming={next}
            on.close={@is_passing = false}
          />
        }
      } else {
        <Closed turn={turn} own={desk.own}/>
      }
    </div>
  </div>
}

view Received(clue: Clue, from: ShownTurn) {
  var shows_glosses = true

  <div class="card stack" id="received">
    <div class="row">
      <h2>"From {from.player.name}, in {from.player.language}"</h2>
      <GlossSwitch is_on={edit @shows_glosses}/>
    </div>
    <Manuscript text={clue.text} list_text={clue.word_list} shows_glosses={@shows_glosses}/>
    <Aids list_text={clue.word_list} notes={clue.notes}/>
  </div>
}

view OpeningAdvice() {
  <div class="card stack">
    <h2>"The story starts with you"</h2>
    <p>"Five to ten sentences make a good opening. A fable, a recipe or a riddle drifts well."</p>
    <p>
      "The next player gets your passage, your word list and your notes. They don't get what it means, and nobody else sees any of it until you end the relay."
    </p>
    <p>"Players can sign up while you write, so send them this page's address."</p>
  </div>
}

view Closed(turn: ShownTurn, own: Writing) {
  <div class="row">
    <h2>"Yours, in {turn.player.language}"</h2>
    <span class="badge end">
      <Icon name={icons.lock}/>
      if turn.status is :passed { "Locked" } else { "Not passed on" }
    </span>
  </div>
  if turn.status is :dropped {
    <p class="muted">
      if turn.ran_out { "You ran out of time. " }
      "Only you can see this draft."
    </p>
  }
  if not own.text.is_blank() {
    <Manuscript text={own.text} list_text={own.word_list} shows_glosses={false}/>
  }
  if not own.meaning.is_blank() {
    <h3>"What it means"</h3>
    <p class="written">{own.meaning}</p>
  }
  if not own.word_list.is_blank() or not own.notes.is_blank() {
    <Aids list_text={own.word_list} notes={own.notes}/>
  }
}
