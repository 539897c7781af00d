// What has to be in sight on a screen of any size. These run in Chromium.
import test_tabs { BrowserTab, css }
import server/scenarios { wait }
import ./catalog_helpers { add_natural }
import ./club { Club, fox, new_club, numbered_list, play_out }
import ./main { play }
import ./passages { WordList, Writing }
import ./state { Title }

with scenarios

const screens: List<(Int, Int)> = [(320, 568), (390, 800), (844, 390), (768, 1024), (1280, 700)]

// Neither column may be cut short, or be squeezed by the other.
fn expect_whole_cells(tab: BrowserTab, list: Str) {
  for (width, height) in screens {
    tab.resize(width, height)
    for selector in ["{list} .words td", "{list} .words", "html"] {
      expect not tab.overflows_horizontally(css(selector))
    }

    room = tab.bounding_box(css("{list} .words")).width
    expect tab.bounding_boxes(css("{list} .words td")).all(cell => cell.width >= room / 4.0)
  }
}

test "every word list shows each word and meaning whole, however long" with test_tabs {
  set_time_limit(2m)
  play(() => {
    Club { ann, bo, relay, .. } = new_club()
    long = each("tusaatsiarunnanngittunga", "ŋ".repeat(300), "toki pona ".repeat(20))
    list = each("{long} = a", "a = {long}", "{long} = {long}")
    writing = Writing { ..fox, word_list: WordList.of(list) else panic("too long") }
    bo.sign_up(relay)
    ann.pass(relay, writing, bo.id)
    bo.pass(relay, writing, none)
    tab = bo.client.open_tab("/relays/{relay}?tab=desk")
    expect_whole_cells(tab, "#received")
    expect_whole_cells(tab, "#own")

    ann.end(relay, none)
    tab.visit("/relays/{relay}")
    tab.click("Word list and notes for Velish")
    expect_whole_cells(tab, "article")
    tab.visit("/languages/{ann.language_id}")
    expect_whole_cells(tab, "#words")
  })
}

// Oru has 60 words, from the club's relay, and comes after 20 more languages in the catalog.
fn club_with_long_catalog() -> Club {
  club = new_club()
  play_out(club.ann, club.bo, club.relay, numbered_list(60))
  for number in 0..20 {
    _ = add_natural(club.cy.client, Title.of("A{number}") else never)
  }

  club
}

// The name has to be clear of the bar at the top, and of the one at a phone's foot.
fn expect_name_in_view(tab: BrowserTab, name: Str, height: Int) {
  heading = tab.bounding_box(css("article h2", text: name))
  expect 0.0 <= heading.y and heading.y + heading.height <= F64(height)
  expect not tab.bounding_boxes(css(".shell > header, .shell nav")).any(it => it.overlaps(heading))
}

fn tap_in_catalog(tab: BrowserTab, row: Str) {
  tab.scroll_by(css(".families"), 0.0, 2_000.0)
  tab.tap(css("[role=treeitem]", text: row))
}

test "on a phone, a language's page opens at its name, by its address, a link or the catalog"
    with test_tabs {
  play(() => {
    Club { bo, di, relay, .. } = club_with_long_catalog()
    tab = di.client.open_tab("/")
    tab.resize(390, 800)
    tab.visit("/languages/{bo.language_id}")
    expect_name_in_view(tab, "Oru", 800)
    tab.visit("/relays/{relay}")
    tab.tap(css("article h3 a", text: "Oru"))
    expect_name_in_view(tab, "Oru", 800)
    tab.visit("/languages")
    tap_in_catalog(tab, "Oru Bo")
    expect_name_in_view(tab, "Oru", 800)

    tab.resize(1280, 700)
    (catalog, entry) = (tab.bounding_box(css(".families")), tab.bounding_box(css("article")))
    expect catalog.x + catalog.width <= entry.x and catalog.y < entry.y + entry.height
  })
}

test "a language's name is in view on any screen, however its page was reached" with test_tabs {
  set_time_limit(3m)
  play(() => {
    Club { bo, cy, relay, .. } = club_with_long_catalog()
    (width, height) = screens[each(0..screens.size)]
    tab = bo.client.open_tab("/my-languages")
    tab.resize(width, height)
    tab.tap(css(".tile"))
    expect_name_in_view(tab, "Oru", height)
    tab.reload()
    expect_name_in_view(tab, "Oru", height)
    tab.tap(css(".descent a"))
    expect_name_in_view(tab, "Proto-Oru", height)
    tab.visit("/relays/{relay}")
    tab.tap(css("article h3 a", text: "Oru"))
    expect_name_in_view(tab, "Oru", height)

    // The second time, it's already open.
    for _ in 0..2 {
      tap_in_catalog(tab, "Tal Di")
      expect_name_in_view(tab, "Tal", height)
      expect tab.texts(css("[role=treeitem][aria-selected=true]")) == ["Tal Di"]
    }

    // Nor does the page jump when someone else moves its row.
    _ = add_natural(cy.client, "Basque")
    wait(15s)
    expect_name_in_view(tab, "Tal", height)
  })
}
