// What has to be in sight on a screen of any size. These run in Chromium.
import test_tabs { BrowserTab, css }
import server/scenarios
import ./club { Club, fox, new_club }
import ./main { play }
import ./passages { WordList, Writing }

with scenarios

const screens: List<(Int, Int)> = [(320, 568), (390, 800), (768, 1024), (1280, 700)]

// Neither column may be cut short, or be squeezed by the other.
fn expect_whole_cells(tab: BrowserTab, list: Str) {
  for (width, height) in screens {
    tab.resize(width, height)
    for selector in ["{list} .words td", "{list} .words", "html"] {
      expect not tab.overflows_horizontally(css(selector))
    }

    room = tab.bounding_box(css("{list} .words")).width
    expect tab.bounding_boxes(css("{list} .words td")).all(cell => cell.width >= room / 4.0)
  }
}

test "every word list shows each word and meaning whole, however long" with test_tabs {
  set_time_limit(2m)
  play(() => {
    Club { ann, bo, relay, .. } = new_club()
    long = each("tusaatsiarunnanngittunga", "ŋ".repeat(300), "toki pona ".repeat(20))
    list = each("{long} = a", "a = {long}", "{long} = {long}")
    writing = Writing { ..fox, word_list: WordList.of(list) else panic("too long") }
    bo.sign_up(relay)
    ann.pass(relay, writing, bo.id)
    bo.pass(relay, writing, none)
    tab = bo.client.open_tab("/relays/{relay}?tab=desk")
    expect_whole_cells(tab, "#received")
    expect_whole_cells(tab, "#own")

    ann.end(relay, none)
    tab.visit("/relays/{relay}")
    tab.click("Word list and notes for Velish")
    expect_whole_cells(tab, "article")
    tab.visit("/languages/{ann.language_id}")
    expect_whole_cells(tab, "#words")
  })
}
