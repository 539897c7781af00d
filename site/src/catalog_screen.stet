// The catalog of languages.
import ../../src/languages
import ./layout { Shell }

view CatalogScreen() at "/" in Shell {
  live catalog = await Server.languages.catalog()

  <h1>"Languages"</h1>
  <ul class="list">
    for language in @catalog {
      <li>
        {language.name}
        if language.inventor is some(inventor) { " by {inventor}" }
      </li>
    }
  </ul>
}
