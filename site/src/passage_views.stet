// The parts of a passage, as they're read.
import fields
import extra/data_table
import ../../share/word_list
import ./glossing

// A passage on paper, with what each word means under it if `shows_glosses`.
pub view Manuscript(text: Str, list_text: Str, shows_glosses: Bool) {
  live lines = if shows_glosses { glossing.gloss(text, word_list.parse(list_text)) } else { [] }

  <div class="manuscript" dir="auto">
    if shows_glosses {
      for i, line in @lines key i {
        <p class="glossed">
          for j, token in line key j {
            <span>
              <span class="foreign">{token.shown}</span>
              <small class="gloss" class.unknown={token.gloss is none}>
                if token.gloss is some(gloss) { {gloss} } else if not token.word.is_empty() { "?" }
              </small>
            </span>
          }
        </p>
      }
    } else {
      <p class="foreign written">{text}</p>
    }
  </div>
}

pub view GlossSwitch(edit is_on: Bool) {
  <label class="end"><input type="checkbox" role="switch" checked={edit @is_on}/> "Glosses"</label>
}

// What an author supplies to help with their passage.
pub view Aids(list_text: Str, notes: Str) {
  if not notes.is_blank() {
    <h3>"Grammar notes"</h3>
    <p class="written">{notes}</p>
  }
  <WordTable list_text={list_text}/>
}

data WordRow { position: Int, word: Text, meaning: Text }

WordRow is fields.Fields

view WordTable(list_text: Str) {
  live columns = [
    data_table.column("word", "Word", cell_class: "wrap"),
    data_table.column("meaning", "Meaning", cell_class: "wrap"),
  ]
  live table =
    data_table.table(word_rows(list_text), row => "{row.position}", @columns, is_paged: false)

  <div class="row">
    <h3>"Word list"</h3>
    <div class="end"><data_table.Search table={@table} label="Find a word"/></div>
  </div>
  <data_table.Table table={@table} label="Word list" cards={false} class="words"/>
}

fn word_rows(list_text: Str) -> List<WordRow> {
  var rows = List<WordRow>()
  for position, entry in word_list.parse(list_text) {
    rows.push(WordRow { position, word: entry.word, meaning: entry.meaning })
  }

  rows
}
