// The whole story of a relay that has ended, and how it changed on the way.
import extra/diff_view
import extra/prose_diff
import ../../src/story { Chapter }
import ./drift
import ./passage_views { Aids, GlossSwitch, Manuscript }

pub view Reveal(chapters: [Chapter]) {
  var shows_glosses = false
  var marks_changes = true

  <div class="stack reveal">
    if chapters.is_empty() {
      <p class="empty">"This relay ended before its opening was passed on, so there's no story."</p>
    } else {
      if chapters.size > 1 {
        <Comparison chapters={chapters}/>
        <DriftChart chapters={chapters}/>
      }
      <div class="row" style.--gap="1.25rem">
        <h2>"Passage by passage"</h2>
        <GlossSwitch is_on={edit @shows_glosses}/>
        <label>
          <input type="checkbox" role="switch" checked={edit @marks_changes}/> "Mark changes"
        </label>
      </div>
      for i, chapter in chapters key chapter.number {
        <ChapterCard
          chapter={chapter}
          previous={if @marks_changes and i > 0 { chapters[i - 1].writing.meaning } else { none }}
          shows_glosses={@shows_glosses}
        />
      }
    }
  </div>
}

// Sets two versions side by side, which are the first and the last until others are chosen.
view Comparison(chapters: [Chapter]) {
  var first: Int = 0
  var second: Int = chapters.size - 1

  <div class="pair" id="comparison">
    <Version label="It began as" chapters={chapters} position={edit @first}/>
    <Version label="It became" chapters={chapters} position={edit @second}/>
  </div>
}

view Version(label: Str, chapters: [Chapter], edit position: Int) {
  <div class="card stack">
    <div class="row">
      <h2>{label}</h2>
      <select class="end" aria-label={label} value={edit @position}>
        for i, chapter in chapters key chapter.number {
          <option value="{i}">"{chapter.number}. {chapter.player.language}"</option>
        }
      </select>
    </div>
    <blockquote class="written">{chapters.get(@position)?.writing.meaning else ""}</blockquote>
  </div>
}

view DriftChart(chapters: [Chapter]) {
  live survivors = drift.survivors(chapters.map(chapter => chapter.writing.meaning))

  <div class="card stack">
    <hgroup>
      <h2>"How far it drifted"</h2>
      <p class="muted">
        "How many of the opening's words each player kept, not counting small ones such as “the”."
      </p>
    </hgroup>
    <ol id="drift">
      for chapter in chapters {
        percent = drift.percent_kept(chapters[0].writing.meaning, chapter.writing.meaning)
        <li>
          <span>"{chapter.number}. {chapter.player.language}"</span>
          <span class="track"><span class="bar" style.width="{percent}%"></span></span>
          <span class="number">"{percent}%"</span>
        </li>
      }
    </ol>
    <p id="survivors">
      if @survivors.is_empty() {
        "Not one word made it all the way."
      } else {
        "Made it all the way: " <strong>{@survivors.join(", ")}</strong>
      }
    </p>
  </div>
}

// `previous` is the plain version to mark the changes from, if any.
view ChapterCard(chapter: Chapter, previous: Text?, shows_glosses: Bool) {
  live writing = chapter.writing
  var shows_aids = false

  <article class="card stack">
    <h3>
      "{chapter.number}. "
      <a href="/languages/{chapter.player.language_id}">{chapter.player.language}</a>
      <span class="muted">" by {chapter.player.name}"</span>
    </h3>
    <div class="pair">
      <Manuscript
        text={@writing.text}
        list_text={@writing.word_list}
        shows_glosses={shows_glosses}
      />
      if previous is some(earlier) and earlier != @writing.meaning {
        <diff_view.Prose
          class="meaning"
          before={prose_diff.from_text(earlier)}
          after={prose_diff.from_text(@writing.meaning)}
          whole_text={true}
        />
      } else {
        <p class="meaning written">{@writing.meaning}</p>
      }
    </div>
    <button class="link" aria-expanded={@shows_aids} on.click={@shows_aids = not @shows_aids}>
      "Word list and notes for {chapter.player.language}"
    </button>
    if @shows_aids {
      <Aids list_text={@writing.word_list} notes={@writing.notes}/>
    }
  </article>
}
