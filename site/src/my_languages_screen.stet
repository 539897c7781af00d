// What the matcher needs to know about a player: what they invented, and what else they know.
import icons { Icon }
import widgets/combobox { Option }
import ../../src/knowledge
import ../../src/languages { Listed }
import ./catalog_search { option_of, options_for, unlisted_name }
import ./language_forms { NewLanguage }
import ./layout { Shell }

view MyLanguages() at "/my-languages" in Shell {
  live mine = await Server.knowledge.mine()
  live catalog = await Server.languages.catalog()
  var is_adding = false

  <title>"My languages"</title>
  <header>
    <hgroup>
      <h1>"My languages"</h1>
      <p>"You're never handed a language that shares an ancestor with any of these."</p>
    </hgroup>
    <button class="primary" on.click={@is_adding = true}>
      <Icon name={icons.plus}/>"Register a language"
    </button>
  </header>
  <section>
    <h2>"Invented by you"</h2>
    if @mine.invented.is_empty() {
      <p class="empty">"Register a language of your own, and you can play in any relay."</p>
    }
    <ul class="tiles">
      for language in @mine.invented { <Invention language={language} catalog={@catalog}/> }
    </ul>
  </section>
  <section>
    <h2>"Others that you know"</h2>
    <p class="muted">
      "List natural languages too, and any that you've studied well enough to guess at its relatives. Other players can see this list."
    </p>
    <KnownField
      learned={@mine.learned}
      others={@catalog.filter(language => not @mine.invented.has(language))}
      catalog={@catalog}
    />
  </section>
  if @is_adding {
    <NewLanguage is_invention={true} on.close={@is_adding = false}/>
  }
}

view Invention(language: Listed, catalog: [Listed]) {
  <li>
    <a class="card tile" href="/languages/{language.id}">
      <strong>{language.name}</strong>
      <span class="muted">
        if catalog.first_where(other => other.id == language.parent_id) is some(parent) {
          "Evolved from {parent.name}"
        } else {
          "Has no parent"
        }
      </span>
    </a>
  </li>
}

// The option that adds a language has this before the name as its value. No id begins with it.
const new_prefix = "new:"

view KnownField(learned: [Listed], others: [Listed], catalog: [Listed]) {
  var search = ""
  var new_name: languages.Name? = none

  fn options() -> List<Option> {
    var found = options_for(others, @search)
    if unlisted_name(catalog, @search) is some(name) {
      found.push(Option { value: "{new_prefix}{name}", label: "Add “{name}” to the catalog" })
    }

    found
  }

  // Only the difference is sent, so a list that's out of date can't undo another device's change.
  fn save(chosen: [Option]) {
    for language in learned {
      if not chosen.has(option_of(language)) { Server.knowledge.set_known(language.id, false) }
    }

    for option in chosen {
      if option.value.strip_prefix(new_prefix) is some(name) {
        @new_name = languages.Name.of(name)
      } else if not learned.any(language => language.id == option.value) {
        Server.knowledge.set_known(option.value, true)
      }
    }
  }

  <div class="short-form">
    <combobox.MultiSelect
      aria-label="Languages that you know"
      placeholder="Type a language's name"
      chosen={learned.map(option_of)}
      options={options()}
      on.search={@search = value}
      on.change={save(value)}
    />
  </div>

  // This asks for its parent, without which it would look unrelated to everything.
  if @new_name is some(name) {
    <NewLanguage
      is_invention={false}
      name={name}
      on.add={Server.knowledge.set_known(value, true)}
      on.close={@new_name = none}
    />
  }
}
