// The catalog of languages.
import ../../src/languages
import ./layout { Layout }

view CatalogScreen() at "/" in Layout {
  live catalog = await Server.languages.catalog()

  <header>
    <h1>"Languages"</h1>
    <button on.click={Server.sign_out("/")}>"Sign out"</button>
  </header>
  <ul class="list">
    for language in @catalog {
      <li>
        {language.name}
        if language.inventor is some(inventor) { " by {inventor}" }
      </li>
    }
  </ul>
}
