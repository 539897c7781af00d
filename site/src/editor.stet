// The form in which a player writes their passage.
import calls
import drafts
import editing { Draft }
import widgets/dialog
import widgets/toasts
import ../../share/readiness
import ../../share/word_list
import ../../src/passages { Writing }
import ../../src/relays { ShownTurn }
import ../../src/turns
import ./glossing

// `on.pass` is called once a passage that the player wants to pass on is saved, and is ready.
pub view Editor(relay_id: Text, turn: ShownTurn, saved: Writing, on.pass) {
  var draft = Draft.of(saved)
  var is_passing = false  // which button sent the form

  <form
    edits={edit @draft}
    key={relay_id}
    on.submit={
      await Server.passages.save(relay_id, form)
      if @is_passing {
        check_ready(@draft)
        await on.pass()
      } else {
        toasts.show("Your draft is saved.", kind: :success)
      }
    }
  >
    <Area
      label={if turn.number == 1 { "The story, in plain words" } else { "What you think it says" }}
      hint="Nobody else sees this until the relay ends."
      value={edit @draft.meaning}
    />
    <Area
      label="In {turn.player.language}"
      class="foreign"
      dir="auto"
      spellcheck="false"
      value={edit @draft.text}
    />
    <Area
      label="Your word list"
      hint="One to a line, as in “miren = fox”. Write a suffix as “-an”, and a prefix as “ka-”."
      spellcheck="false"
      autocapitalize="off"
      value={edit @draft.word_list}
    />
    <MissingWords text={@draft.text.text()} list_draft={edit @draft.word_list}/>
    <Area
      label="Your grammar notes"
      hint="Word order, and anything else that they'll need."
      value={edit @draft.notes}
    />
    <drafts.Autosave name="passage"/>
    <footer>
      <button class="primary" on.click={@is_passing = true}>"Pass it on…"</button>
      <button on.click={@is_passing = false}>"Save draft"</button>
      if turn.number > 1 {
        <button type="button" class="ghost end" on.click={await give_up(relay_id, turn.player.id)}>
          "Give up my turn"
        </button>
      }
    </footer>
  </form>
}

fn check_ready(draft: Draft<Writing>) {
  if readiness.problem(draft.text.text(), draft.word_list.text(), draft.meaning.text())
      is some(problem) {
    fail calls.invalid("Your draft is saved, but isn't ready. {problem}")
  }
}

fn give_up(relay_id: Text, player_id: Text) {
  detail = "The passage that you received goes to someone else, and you can't rejoin this relay."
  if await dialog.confirm(
    "Give up your turn?",
    detail,
    accept: "Give it up",
    is_destructive: true,
  ) {
    await Server.turns.drop(relay_id, player_id)
  }
}

view Area(label: Str, hint: Str = "", ...textarea) {
  <div>
    <label>
      {label}
      <textarea aria-label={label} aria-description={hint} ...></textarea>
      if not hint.is_empty() { <small>{hint}</small> }
    </label>
  </div>
}

// Offers to begin a line of the word list for each word that it doesn't explain.
view MissingWords(text: Str, edit list_draft: Draft<passages.WordList>) {
  live missing = glossing.unexplained(text, word_list.parse(@list_draft.text()))
  live new_lines = @missing
    .map(word => "{word} =")
    .filter(line => not @list_draft.text().lines().any(it => it.trim() == line))

  fn add_lines() {
    lines = @new_lines.map(line => "{line} ").join("\n")
    list_text = @list_draft.text()
    longer = if list_text.is_blank() { lines } else { "{list_text.trim_end()}\n{lines}" }
    @list_draft.set(
      passages.WordList.of(longer) else fail calls.invalid("The word list has no room for them.")
    )
  }

  if not @missing.is_empty() {
    <div class="callout" id="missing">
      <p>"Not in your word list: " <strong>{@missing.join(", ")}</strong></p>
      if not @new_lines.is_empty() {
        <button type="button" class="small" on.click={add_lines()}>"Add them"</button>
      }
    </div>
  }
}
