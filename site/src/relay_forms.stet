// The dialogs that start a relay and edit one.
import editing { Draft }
import router
import widgets/dialog
import ../../src/languages { Listed }
import ../../src/relays { Progress, RelayDetails }
import ./layout { Field }

pub view NewRelay(invented: [Listed], on.close) {
  var draft = Draft<RelayDetails>.blank()

  <dialog.Dialog aria-label="Start a relay" on.close={on.close()}>
    <form
      edits={edit @draft}
      key={1}
      on.submit={
        id = await Server.relays.start(form)
        form.reset()
        router.push("/relays/{id}")
      }
    >
      <h2>"Start a relay"</h2>
      <RelayFields details={edit @draft}/>
      <LanguageChoice label="You'll write the opening in" invented={invented}/>
      <footer>
        <button class="primary">"Start"</button>
        <button type="button" on.click={on.close()}>"Cancel"</button>
      </footer>
    </form>
  </dialog.Dialog>
}

pub view EditRelay(relay: Progress, on.close) {
  var draft = Draft.of(relay.details)

  <dialog.Dialog aria-label="Edit relay" on.close={on.close()}>
    <form
      edits={edit @draft}
      key={relay.id}
      on.submit={
        await Server.relays.update(relay.id, form)
        on.close()
      }
    >
      <h2>"Edit relay"</h2>
      <RelayFields details={edit @draft}/>
      <footer>
        <button class="primary">"Save"</button>
        <button type="button" on.click={on.close()}>"Cancel"</button>
      </footer>
    </form>
  </dialog.Dialog>
}

view RelayFields(edit details: Draft<RelayDetails>) {
  <Field label="Title" value={edit @details.title} required autofocus autocomplete="off"/>
  <div>
    <label>
      "Note to players"
      <textarea rows="3" value={edit @details.about}></textarea>
      <small>"Everyone sees the title and this note, so don't give the story away."</small>
    </label>
  </div>
  <div>
    <label>
      "Days for each turn"
      <input aria-label="Days for each turn" inputmode="numeric" value={edit @details.turn_days}/>
      <small>"2 to 30, or blank for no deadline. It applies from the next hand-over."</small>
    </label>
  </div>
}

// Chooses among the user's own languages, in a field that's named `language_id`.
pub view LanguageChoice(label: Str, invented: [Listed], current_id: Str? = none) {
  <div>
    <label>
      {label}
      <select name="language_id" value={current_id else invented.first()?.id else ""}>
        for language in invented { <option value={language.id}>{language.name}</option> }
      </select>
    </label>
  </div>
}
