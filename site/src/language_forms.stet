// The dialogs that add a language to the catalog and correct one.
import editing { Draft }
import page
import widgets/combobox
import widgets/dialog
import widgets/toasts
import ../../src/languages { Details, Entry }
import ./catalog_search { option_of, options_for, unlisted_name }
import ./layout { Field }

// `daughter` is given if this is a parent's form, and is blank if the daughter has no name yet.
pub view NewLanguage(
  is_invention: Bool,
  name: languages.Name? = none,
  daughter: Text? = none,
  on.add: Text,
  on.close,
) {
  var draft = Draft<Details>.blank().preset((edit new) => {
    if name is some(typed) { new.name.set(typed) }
  })

  var new_parent = NewParent {}
  live heading = if is_invention {
    "Register your language"
  } else if daughter is some(typed) {
    if typed.is_blank() { "Add its parent" } else { "Add the parent of {typed.trim()}" }
  } else {
    "Add a natural language"
  }

  <dialog.Dialog aria-label={@heading} on.close={on.close()}>
    <form
      edits={edit @draft}
      key={is_invention}
      on.submit={
        id = await Server.languages.add(is_invention, form)
        form.reset()
        await on.add(id)
        toasts.show("It's in the catalog.", kind: :success)
        on.close()
      }
    >
      <h2>{@heading}</h2>
      if daughter is not none {
        <p class="muted">
          "Say what this one evolved from too, or it will look unrelated to its family."
        </p>
      } else if not is_invention {
        <p class="muted">
          "This is also the place for an invented language whose maker isn't here."
        </p>
      }
      <LanguageFields details={edit @draft} new_parent={edit @new_parent}/>
      <footer>
        <button class="primary">"Add to the catalog"</button>
        <button type="button" on.click={on.close()}>"Cancel"</button>
      </footer>
    </form>
  </dialog.Dialog>
  <ParentDialog new_parent={edit @new_parent} daughter={edit @draft}/>
}

pub view EditLanguage(entry: Entry, on.close) {
  var draft = Draft.of(entry.details)
  var new_parent = NewParent {}

  <dialog.Dialog aria-label="Edit language" on.close={on.close()}>
    <form
      edits={edit @draft}
      key={entry.id}
      on.submit={
        await Server.languages.update(entry.id, form)
        on.close()
      }
    >
      <h2>"Edit {entry.details.name}"</h2>
      <LanguageFields details={edit @draft} new_parent={edit @new_parent}/>
      <footer>
        <button class="primary">"Save"</button>
        <button type="button" on.click={on.close()}>"Cancel"</button>
      </footer>
    </form>
  </dialog.Dialog>
  <ParentDialog new_parent={edit @new_parent} daughter={edit @draft}/>
}

// `name` is that of an unlisted parent while its own form is open, and `id` is the last one added.
data NewParent { name: languages.Name? = none, id: Text? = none }

// This opens over the daughter's form, which keeps what was typed in it.
view ParentDialog(edit new_parent: NewParent, edit daughter: Draft<Details>) {
  if @new_parent.name is some(name) {
    <NewLanguage
      is_invention={false}
      name={name}
      daughter={Text(@daughter.name.text())}
      on.add={
        @daughter.parent_id.set(value)
        @new_parent.id = value
      }
      on.close={@new_parent.name = none}
    />
  }
}

view LanguageFields(edit details: Draft<Details>, edit new_parent: NewParent) {
  <Field label="Name" value={edit @details.name} required autofocus autocomplete="off"/>

  // The field starts over with a new parent, which may have been saved under another name.
  <ParentField
    key={@new_parent.id}
    parent_id={edit @details.parent_id}
    on.new_parent={@new_parent.name = value}
  />
  <div>
    <label>"About it" <textarea rows="3" value={edit @details.about}></textarea></label>
  </div>
}

// `on.new_parent` asks for a form in which to add a parent that isn't listed yet.
view ParentField(edit parent_id: Draft<Text?>, on.new_parent: languages.Name) {
  var id = page.uuid()
  live loaded = Server.languages.catalog()
  live catalog = @loaded else []
  var search = ""
  live chosen = @catalog.first_where(language => language.id == @parent_id.text())

  <div class="stack" style.--gap="0.375rem">
    <label for="parent-{@id}">"Evolved from"</label>
    <div class="row">
      <div style.flex="1" style.display="grid">
        <combobox.SelectField
          id="parent-{@id}"
          placeholder="Nothing: it has no parent"
          value={edit @parent_id}
          options={options_for(@catalog, @search)}
          saved={@chosen.map(option_of)}
          not_an_option="Choose a language from the list, or add this one first."
          on.search={@search = value}
        />
      </div>
      if unlisted_name(@catalog, @search) is some(name) {
        <button type="button" on.click={on.new_parent(name)}>"Add “{name}”"</button>
      }
    </div>
    <small class="muted">"Its parent may be natural or invented, and anyone's."</small>
  </div>
}
