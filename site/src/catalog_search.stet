// Finds languages in the catalog by what's typed of their names, and offers them in a field.
import text_search
import widgets/combobox { Option }
import ../../share/characters { plain_spelling }
import ../../share/names { name_key }
import ../../src/languages { Listed }

const max_options = 50

pub fn option_of(language: Listed) -> Option { Option { value: language.id, label: language.name } }

// Compares names by their keys, and ignores accents too.
pub fn search_catalog(catalog: [Listed], search: Str) -> List<Listed> {
  wanted = name_key(search)
  catalog.filter(language => text_search.contains(name_key(language.name), wanted))
}

pub fn options_for(catalog: [Listed], search: Str) -> List<Option> {
  var found = search_catalog(catalog, search)

  // Short names go first, so that one which is typed in full is never cut off.
  if not search.is_blank() { found.sort_by(language => language.name.size) }
  found.truncate(max_options)
  found.map(option_of)
}

// Returns what was typed, if it could be the name of a new language.
pub fn unlisted_name(catalog: [Listed], search: Str) -> languages.Name? {
  if plain_spelling(search).is_empty() { return none }
  key = name_key(search)
  if catalog.any(language => name_key(language.name) == key) { return none }
  languages.Name.of(search.trim())
}
