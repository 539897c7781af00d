// The catalog's rows, and the rules about how they change.
part of state

// A language's keeper is whoever looks after its entry. If it isn't their invention, it's a natural
// language or the work of someone who isn't here.
pub data Language {
  name: Title,
  about: Blurb = "",
  keeper_id: Text,
  is_invention: Bool,
  parent_id: Text? = none,
}

pub fn Language.is_invention_of(self, player_id: Str) -> Bool {
  @is_invention and @keeper_id == player_id
}

pub data LanguageIndexes {
  name: store.Index<Text>,
  keeper: store.Index<Text>,
  parent: store.Index<Text>,
}

pub LanguageIndexes is store.Indexes<Text, Language> {
  fn add_keys(edit self, _id: Text, language: Language) {
    // This isn't unique, so that a release still starts on names that an earlier one told apart.
    @name.add(name_key(language.name))
    @keeper.add(language.keeper_id)
    if language.parent_id is some(parent_id) { @parent.add(parent_id) }
  }
}

pub type Languages = store.Table<Text, Language, store.InMemory, LanguageIndexes>

pub data KnownIndexes { language: store.Index<Text> }

pub KnownIndexes is store.Indexes<(Text, Text), Moment> {
  fn add_keys(edit self, key: (Text, Text), _since: Moment) { @language.add(key.1) }
}

pub fn State.language_name(self, id: Str) -> Text {
  @languages.get(id)?.name else panic("a language that's in use isn't removed")
}

pub fn State.speakers_of(self, language_id: Str) -> List<Text> {
  @known.all_with_key(it => it.language, language_id).keys().map(key => key.0)
}

// The rules and the code both call this, so only its own claim would notice a mistake in it.
pub fn State.is_inventor(self, language_id: Str, player_id: Str) -> Bool {
  claim result
    == (@languages.row(language_id) is some(row)
      and row.is_invention
      and row.keeper_id == player_id)

  @languages.get(language_id) is some(language) and language.is_invention_of(player_id)
}

// Returns whether a language is another's parent, or has a part in any relay.
pub fn State.is_in_use(self, language_id: Str) -> Bool {
  claim if not result {
    every id: Text { @languages.row(id)?.parent_id != language_id }
  }

  claim if not result {
    every key: (Text, Text) { @waiting.row(key)?.language_id != language_id }
  }

  claim if not result {
    every key: (Text, Text) { @turns.row(key)?.language_id != language_id }
  }

  @languages.count_by(it => it.parent, language_id) > 0
    or @waiting.count_by(it => it.language, language_id) > 0
    or @turns.count_by(it => it.language, language_id) > 0
}

// ## Rules

fn guard_catalog(before: State, after: State, edit tx: saved_state.Tx) {
  is_staff = tx.role >= Role.staff.rank()
  kept_only_keepers_change_languages = tx.keeps_rule(
    "only its keeper or staff can change a language",
    is_staff or only_keepers_change_languages(before, after, tx.user_id),
  )
  proved require kept_only_keepers_change_languages

  tx.guard_rule(
    "a language isn't given a name that's already listed",
    new_names_are_free(before, after),
  )

  tx.guard_rule(
    "a parent is in the catalog, and no language descends from itself",
    families_are_trees(before, after),
  )

  tx.guard_rule("a language that's in use isn't removed", used_languages_stay(before, after))

  kept_players_say_what_they_know = tx.keeps_rule(
    "only a player says which languages they know",
    players_say_what_they_know(before, after, tx.user_id),
  )
  proved require kept_players_say_what_they_know

  tx.guard_rule(
    "everyone knows the languages that they invented",
    inventors_know_their_languages(before, after),
  )
}

fn only_keepers_change_languages(before: State, after: State, user_id: Str) -> Bool {
  after.languages.all_changes(before.languages, (_, old_row, new_row) => {
    (old_row else new_row else return true).keeper_id == user_id
  })
}

fn new_names_are_free(before: State, after: State) -> Bool {
  after.languages.all_new_values(
    before.languages,
    language => language.name,
    name => after.languages.count_by(it => it.name, name_key(name)) == 1,
  )
}

fn families_are_trees(before: State, after: State) -> Bool {
  after.languages.all_changes(before.languages, (id, _, new_row) => {
    parent_id = new_row?.parent_id else return true
    after.languages.has(parent_id) and not kinship.lineage(after.languages, parent_id).has(id)
  })
}

fn used_languages_stay(before: State, after: State) -> Bool {
  after.languages.all_changes(before.languages, (id, _, new_row) => {
    new_row is not none
      or not (after.is_in_use(id) or after.known.count_by(it => it.language, id) > 0)
  })
}

fn players_say_what_they_know(before: State, after: State, user_id: Str) -> Bool {
  after.known.all_changes(before.known, (key, _, new_row) => {
    key.0 == user_id or (new_row is none and not after.languages.has(key.1))
  })
}

fn inventors_know_their_languages(before: State, after: State) -> Bool {
  after.languages.all_changes(before.languages, (id, _, _) => after.inventor_knows(id))
    and after.known.all_changes(before.known, (key, _, _) => after.inventor_knows(key.1))
}

fn State.inventor_knows(self, language_id: Str) -> Bool {
  language = @languages.get(language_id) else return true
  not language.is_invention or @known.has((language.keeper_id, language_id))
}
