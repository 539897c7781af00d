// A language's words. The server searches them, and sends a page at a time.
import calls
import extra/data_table { Query }
import extra/data_table/pagination
import ../../share/word_list { words_per_page }
import ../../src/words { Meaning, Row }

// The words aren't awaited, so that a long history doesn't hold up the rest of the language's page.
pub view Words(language_id: Text) {
  var wanted = Query { page_size: words_per_page }
  live reply = Server.words.page(language_id, @wanted.search, @wanted.page)
  live latest = calls.keep_previous(@reply)
  live columns = [
    data_table.column("word", "Word", sortable: false, cell_class: "wrap"),
    data_table.column("meanings", "Meanings", sortable: false, cell_class: "wrap"),
  ]
  live table = data_table.table(
    @latest.value?.rows,
    row => row.word,
    @columns,
    @wanted,
    server_total: @latest.value?.match_count else 0,
    is_loading: @latest.is_stale,
    on.query: @wanted = value,
  )

  <div class="stack" id="words">
    <div class="row">
      <h3>
        "Words"
        if @latest.value is some(shown) { " ({shown.word_count.with_commas()})" }
      </h3>
      if @latest.value is some(shown) and shown.word_count > 0 {
        <div class="end"><data_table.Search table={@table} label="Search the words"/></div>
      }
    </div>
    if @reply.failure is some(failure) {
      <p class="alert danger" role="alert">{failure.message}</p>
    } else if @latest.value is some(shown) {
      if shown.word_count == 0 {
        <p class="muted">"No words yet."</p>
      } else if shown.match_count == 0 {
        <p class="muted" role="status">"No word matches."</p>
      } else {
        <WordRows table={@table}/>
      }
    }
  </div>
}

view WordRows(table: data_table.table<Row>) {
  <data_table.Table table={table} label="Words" cards={false} class="words">
    view cell(row, field) {
      if field == "word" {
        <span class="written">{row.word}</span>
      } else {
        <Meanings meanings={row.meanings}/>
      }
    }
  </data_table.Table>

  // The table's own footer would offer other sizes of page.
  if table.page_count > 1 {
    <pagination.Pagination
      label="Pages of words"
      page={table.page_number}
      page_count={table.page_count}
      on.change={table.show(table.shown_query.with_page(value))}
    />
  }
  <small class="muted">
    "Everyone sees the words that ended relays revealed. You also see those of your own passages and drafts, and of passages that you were handed."
  </small>
}

view Meanings(meanings: [Meaning]) {
  <ul class="meanings">
    for meaning in meanings {
      <li>
        <span class="written">{meaning.text}</span>
        " "
        <small>
          for i, relay in meaning.relays {
            if i > 0 { ", " }
            <a href="/relays/{relay.id}">{relay.title}</a>
          }
        </small>
      </li>
    }
  </ul>
}
