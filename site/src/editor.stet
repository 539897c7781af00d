// The form in which a player writes their passage.
import calls
import drafts
import editing { Draft }
import widgets/toasts
import ../../share/word_list
import ../../src/passages { Writing }
import ../../src/relays { ShownTurn }
import ./glossing

pub view Editor(relay_id: Text, turn: ShownTurn, saved: Writing) {
  var draft = Draft.of(saved)

  <form
    edits={edit @draft}
    key={relay_id}
    on.submit={
      await Server.passages.save(relay_id, form)
      toasts.show("Your draft is saved.", kind: :success)
    }
  >
    <Area
      label={if turn.number == 1 { "The story, in plain words" } else { "What you think it says" }}
      hint="Nobody else sees this until the relay ends."
      rows="4"
      value={edit @draft.meaning}
    />
    <Area label="In {turn.player.language}" class="foreign" rows="3" dir="auto" spellcheck="false" value={edit @draft.text}/>
    <Area
      label="Your word list"
      hint="One to a line, as in “miren = fox”. Write a suffix as “-an”, and a prefix as “ka-”."
      rows="5"
      spellcheck="false"
      autocapitalize="off"
      value={edit @draft.word_list}
    />
    <MissingWords text={@draft.text.text()} words={edit @draft.word_list}/>
    <Area label="Your grammar notes" hint="Word order, and anything else that they'll need." rows="3" value={edit @draft.notes}/>
    <drafts.Autosave name="passage"/>
    <footer>
      <button>"Save draft"</button>
    </footer>
  </form>
}

view Area(label: Str, hint: Str = "", ...textarea) {
  <div>
    <label>
      {label}
      <textarea aria-label={label} aria-description={hint} ...></textarea>
      if not hint.is_empty() { <small>{hint}</small> }
    </label>
  </div>
}

// Offers to begin a line of the word list for each word that it doesn't explain.
view MissingWords(text: Str, edit words: Draft<passages.WordList>) {
  live missing = glossing.unexplained(text, word_list.parse(@words.text()))
  live new_lines = @missing.map(word => "{word} =").filter(line => not @words.text().lines().any(it => it.trim() == line))

  fn add_lines() {
    lines = @new_lines.map(line => "{line} ").join("\n")
    longer = if @words.text().is_blank() { lines } else { "{@words.text().trim_end()}\n{lines}" }
    @words.set(passages.WordList.of(longer) else fail calls.invalid("The word list has no room for them."))
  }

  if not @missing.is_empty() {
    <div class="callout" id="missing">
      <p>"Not in your word list: " <strong>{@missing.join(", ")}</strong></p>
      if not @new_lines.is_empty() {
        <button type="button" class="small" on.click={add_lines()}>"Add them"</button>
      }
    </div>
  }
}
