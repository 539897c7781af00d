// Plays README.md's example, so that a change to a label or a step is noticed.
import test_tabs { BrowserTab, css, open_tab }
import server/scenarios { becomes_true }
import ./account { join_by_form }
import ./main { play }

fn join_with_language(name: Str, language: Str) -> BrowserTab {
  tab = open_tab("/", browser: name)
  join_by_form(tab, name)
  tab.click("My languages")
  tab.click("Register a language")
  tab.type("Name", language)
  tab.click("Add to the catalog")
  tab.click("Relays")
  tab
}

test "the example in README.md runs as it's shown" with scenarios, test_tabs {
  set_time_limit(2m)
  play(() => {
    ann = join_with_language("Ann", "Velish")
    ann.click("Start a relay")
    ann.type("Title", "The Fox")
    ann.click("Start")

    bo = join_with_language("Bo", "Oru")
    bo.click(css(".tile", showing: "The Fox"))
    bo.click("Sign up")
    expect bo.is_visible("We suggest Bo, who knows nothing related to Velish.")

    ann.type("The story, in plain words", "The fox stole the moon.")
    ann.type("In Velish", "Miren tolu-ek ketha.")
    ann.type("Your word list", "miren = fox\ntolu = steal\n-ek = PAST\nketha = moon")
    ann.click("Pass it on…")
    ann.click("Pass it to Bo")

    expect becomes_true(15s, () => bo.texts(css(".gloss")) == ["fox", "steal-PAST", "moon"])
    bo.type("What you think it says", "The dog took the moon.")
    bo.type("In Oru", "Puka nawa hemi.")
    bo.type("Your word list", "puka = dog\nnawa = took\nhemi = moon")
    bo.click("Pass it on…")
    expect bo.has_text(css("dialog[open]"), "No eligible player remains.")
    bo.click("Lock my passage")

    ann.reload()
    ann.click("End the relay")
    ann.click("End it and show the story")
    for tab in [ann, bo] {
      expect becomes_true(15s, () => tab.is_visible("It began as"))
      expect tab.texts(css("#comparison blockquote"))
        == ["The fox stole the moon.", "The dog took the moon."]
      expect tab.texts(css("#drift .number")) == ["100%", "33%"]
      expect tab.texts(css("#survivors strong")) == ["moon"]
    }
  })
}
