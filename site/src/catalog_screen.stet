// The catalog: every language in its family tree, beside the entry of the one that's chosen.
import calls
import icons { Icon }
import page { Window }
import router
import viewport
import extra/tree_view
import extra/viewers/trees
import widgets/dialog
import widgets/menus
import ../../src/knowledge { Speaker }
import ../../src/languages { Entry, Listed }
import ./catalog_search { search_catalog }
import ./language_forms { EditLanguage, NewLanguage }
import ./language_words { Words }
import ./layout { Shell }

// On any other screen, the style sheet puts the catalog below the entry.
const wide_screen = "(width >= 50rem)"

view Catalog(children: view()) in Shell {
  live catalog = await Server.languages.catalog()
  var search = ""
  var is_adding = false
  var is_wide = Window.matches_media(wide_screen)
  live chosen_id = router.segments().get(1)
  live outline = family_trees(@catalog, @search)

  // The tree scrolls the page to its selected row. Below the entry, it's told of none, and that row
  // is only marked as it's drawn.
  live tree = tree_view.tree(
    @outline,
    selected: if @is_wide { @chosen_id } else { none },
    selects_branches: true,
    on.select: router.push("/languages/{value}"),
  )

  task follow_width {
    restart on viewport.width

    @is_wide = Window.matches_media(wide_screen)
  }

  <title>"Catalog"</title>
  <header>
    <hgroup>
      <h1>"Catalog"</h1>
      <p>"Languages in the same tree are related, however far apart they sit."</p>
    </hgroup>
    <button on.click={@is_adding = true}><Icon name={icons.plus}/>"Add a natural language"</button>
  </header>
  <div class="catalog">
    <div class="card stack">
      <input type="search" aria-label="Search" placeholder="Search" value={edit @search}/>
      if not search_catalog(@catalog, @search).is_empty() {
        <tree_view.Rows tree={@tree} label="Language families" class="families">
          view row(it) {
            marked = tree_view.Row { ..it, is_selected: it.id == @chosen_id }
            <tree_view.TreeRow tree={@tree} row={marked}>
              <tree_view.Label row={marked}/>
            </tree_view.TreeRow>
          }
        </tree_view.Rows>
      } else {
        <p class="muted">
          if @catalog.is_empty() { "There are no languages yet." } else { "No language matches." }
        </p>
      }
    </div>
    children()
  </div>
  if @is_adding {
    <NewLanguage is_invention={false} on.close={@is_adding = false}/>
  }
}

// A search gives a flat list, since a match's parent may not match.
fn family_trees(catalog: [Listed], search: Str) -> trees.Tree {
  trees.from_records(
    search_catalog(catalog, search),
    language => trees.Item {
      id: language.id,
      label: language.name,
      detail: language.inventor else "",
      starts_open: true,
    },
    language => if search.is_blank() { language.parent_id } else { none },
  )
}

view NothingChosen() at "/languages" in Catalog {
  <p class="empty">"Choose a language to see where it comes from, and who knows it."</p>
}

view LanguageScreen(id: Text) at "/languages/{id}" in Catalog {
  live entry = await Server.languages.entry(id)
  live speakers = await Server.knowledge.speakers(id)
  live is_known = Server.knowledge.set_known.pending_for(id)?.is_known
    else @speakers.any(speaker => speaker.is_me)
  var is_editing = false

  <title>{@entry.details.name}</title>
  <article class="card stack">
    <div class="row">
      <hgroup>
        <h2 class="language-name">{@entry.details.name}</h2>
        <p class="muted">
          if @entry.is_invention { "Invented by " } else { "Added to the catalog by " }
          {@entry.keeper}
        </p>
      </hgroup>
      if @entry.may_change {
        <button class="end" on.click={@is_editing = true}><Icon name={icons.pencil}/>"Edit"</button>
        <KeeperMenu entry={@entry} speakers={@speakers}/>
      }
    </div>
    if not @entry.details.about.is_blank() { <p class="written">{@entry.details.about}</p> }
    <h3>"Descent"</h3>
    <Descent entry={@entry}/>
    <h3>"Known by"</h3>
    if @speakers.is_empty() { <p class="muted">"Nobody has said that they know it."</p> }
    <ul class="speakers">
      for speaker in @speakers { <li class="badge">{speaker.name}</li> }
    </ul>
    if not @entry.is_my_invention {
      <label>
        <input
          type="checkbox"
          role="switch"
          checked={@is_known}
          on.change={Server.knowledge.set_known(id, checked)}
        />
        "I know this language"
      </label>
    }
    if not @entry.is_invention and not @entry.may_change {
      <p class="muted">
        "Did you invent it? Say that you know it, and ask {@entry.keeper} to credit you."
      </p>
    }
    if @entry.is_invention { <Words language_id={id}/> }
  </article>
  if @is_editing {
    <EditLanguage entry={@entry} on.close={@is_editing = false}/>
  }
}

view KeeperMenu(entry: Entry, speakers: [Speaker]) {
  live decision = calls.deciding_on(entry.details)

  action remove() {
    skip if running

    if await dialog.confirm(
      "Remove {entry.details.name}?",
      accept: "Remove",
      is_destructive: true,
    ) {
      await Server.languages.remove(entry.id, @decision.seen)
      router.replace("/languages")
    }
  }

  action credit(speaker: Speaker) {
    skip if running

    detail = "They'll keep its entry, and can play relays in it. Only they or staff can undo this."
    if await dialog.confirm(
      "Did {speaker.name} invent {entry.details.name}?",
      detail,
      accept: "Credit them",
    ) {
      await Server.languages.credit(entry.id, speaker.id)
    }
  }

  action withdraw_credit() {
    skip if running

    detail = "It becomes an ordinary entry, which {entry.keeper} still keeps and knows, but can't play relays in."
    if await dialog.confirm(
      "Withdraw that {entry.keeper} invented {entry.details.name}?",
      detail,
      accept: "Withdraw it",
    ) {
      await Server.languages.withdraw_credit(entry.id)
    }
  }

  <menus.Menu class="ghost icon" aria-label="More">
    view label() { <Icon name={icons.ellipsis}/> }
    for speaker in speakers if not entry.is_invention {
      <menus.MenuItem on.click={credit(speaker)}>
        "Credit {speaker.name} as its inventor"
      </menus.MenuItem>
    }
    if entry.is_invention {
      <menus.MenuItem on.click={withdraw_credit()}>
        "Withdraw {entry.keeper}'s credit"
      </menus.MenuItem>
    }
    <menus.MenuItem on.click={remove()}>"Remove from the catalog"</menus.MenuItem>
  </menus.Menu>
}

view Descent(entry: Entry) {
  if entry.ancestors.is_empty() {
    <p class="muted">"It has no parent in the catalog."</p>
  } else {
    <ol class="descent">
      for elder in entry.ancestors.reversed() {
        <li><a href="/languages/{elder.id}">{elder.name}</a></li>
      }
      <li><strong>{entry.details.name}</strong></li>
    </ol>
  }
}
