// What the server saves, and the rules that every change has to follow. Rows are held in memory,
// and each change is synced to a log on disk before the reply is sent.
import unicode
import server/members
import server/saved_state
import server/store
import ./kinship
import ./roles { Role }

// A form shows the message that follows each `where`.
pub type UserName = Text
  where not it.is_blank() and it.char_count() <= 100, "Enter a name of up to 100 characters."

pub type Title = Text
  where not it.is_blank() and it.char_count() <= 80, "Enter a name of up to 80 characters."

pub type Blurb = Text where it.char_count() <= 1_000, "Keep this to 1,000 characters."

// ## Languages

// A language's keeper is whoever looks after its entry. If it isn't their invention, it's a natural
// language or the work of someone who isn't here.
pub data Language {
  name: Title,
  about: Blurb = "",
  keeper_id: Text,
  is_invention: Bool,
  parent_id: Text? = none,
}

pub fn Language.is_invention_of(self, player_id: Str) -> Bool {
  @is_invention and @keeper_id == player_id
}

pub data LanguageIndexes {
  name: store.Index<Text>,
  keeper: store.Index<Text>,
  parent: store.Index<Text>,
}

pub LanguageIndexes is store.Indexes<Text, Language> {
  fn add_keys(edit self, _id: Text, language: Language) {
    // Two entries for one language would look unrelated, so each name is listed once.
    @name.add_unique(name_key(language.name))
    @keeper.add(language.keeper_id)
    if language.parent_id is some(parent_id) { @parent.add(parent_id) }
  }
}

// Two names have the same key if they differ only in case, or in characters that can't be seen.
pub fn name_key(name: Str) -> Text {
  var visible = ""
  for c in name.chars {
    if not unicode.is_default_ignorable(c) { visible.push_char(c) }
  }

  unicode.name_key(visible)
}

pub type Languages = store.Table<Text, Language, store.InMemory, LanguageIndexes>

pub data KnownIndexes { language: store.Index<Text> }

pub KnownIndexes is store.Indexes<(Text, Text), Moment> {
  fn add_keys(edit self, key: (Text, Text), _since: Moment) { @language.add(key.1) }
}

pub fn State.speakers_of(self, language_id: Str) -> List<Text> {
  @known.all_with_key(it => it.language, language_id).keys().map(key => key.0)
}

// ## The store

pub type State {
  // By user id. Show these to others, and not email addresses.
  pub names: store.Table<Text, UserName> = store.Table(),
  pub languages: Languages = store.Table(),  // by id

  // When each player said that they know each language, by player and language.
  pub known: store.Table<(Text, Text), Moment, store.InMemory, KnownIndexes> = store.Table(),
}

pub State is store.Tables

pub const database = saved_state.Database<State>.new()

// Users sign in with an email address that they've shown is theirs. Their session is in a cookie.
pub const store_options: saved_state.Options = saved_state.Options {
  members: members.Options {
    token_transport: :cookie,
    names: :confirmed_emails,
    // So that an admin who leaves can be removed by another.
    top_role: Role.admin.rank(),
  },
}

pub State is saved_state.Stored {
  keeps_members = true
  keeps_jobs = true
  staff_role = Role.staff.rank()  // The lowest rank for an export that takes `Staff`.

  // This runs after every change, whichever mutation, job or sign-up made it. If a rule is broken,
  // nothing is saved.
  fn rules(before: State, after: State, edit tx: saved_state.Tx) {
    State { names, languages, known } = after
    is_staff = tx.role >= Role.staff.rank()

    only_own_name = names.all_changes(before.names, (member_id, _, _) => member_id == tx.user_id)
    tx.guard_rule("only staff can set someone else's name", only_own_name or is_staff)

    only_own_languages = languages.all_changes(before.languages, (_, was, now) => {
      (was else now else return true).keeper_id == tx.user_id
    })

    tx.guard_rule("only its keeper or staff can change a language", only_own_languages or is_staff)

    has_no_loop = languages.all_changes(before.languages, (id, _, now) => {
      parent_id = now?.parent_id else return true
      languages.has(parent_id) and not kinship.lineage(languages, parent_id).has(id)
    })

    tx.guard_rule("a parent is in the catalog, and no language descends from itself", has_no_loop)

    only_own_knowledge = known.all_changes(before.known, (key, _, _) => key.0 == tx.user_id)
    tx.guard_rule("only a player says which languages they know", only_own_knowledge)

    inventors_know = languages.all_changes(before.languages, (id, _, _) => after.inventor_knows(id))
      and known.all_changes(before.known, (key, _, _) => after.inventor_knows(key.1))
    tx.guard_rule("everyone knows the languages that they invented", inventors_know)
  }
}

fn State.inventor_knows(self, language_id: Str) -> Bool {
  language = @languages.get(language_id) else return true
  not language.is_invention or @known.has((language.keeper_id, language_id))
}
