// What a visitor sees: how a relay works, and the form to sign in.
import icons { Icon }
import ./sign_in { SignInForm }

pub view Welcome() {
  <main class="welcome">
    <div class="stack">
      <p class="brand"><Icon name={icons.flame}/>"Invented Language Relay"</p>
      <h1>"One story. A dozen languages that nobody else speaks."</h1>
      <p class="muted">
        "Decipher a passage from its word list, translate it into a language of your own, and pass it on. We choose who goes next, so that nobody gets a relative of a language they know."
      </p>
      <ol aria-label="An example">
        <Example language="Velish" text="Sa miren tolu ketha." meaning="The fox stole the moon."/>
        <Example language="Oru" text="Puka lo nawa i hemi." meaning="A dog carried off the lamp."/>
        <Example language="Dzhakt" text="Vrok zhel tamdur." meaning="The wolf brings us light."/>
      </ol>
    </div>
    <SignInForm/>
  </main>
}

view Example(language: Str, text: Str, meaning: Str) {
  <li>
    <small>{language}</small>
    <span class="foreign">{text}</span>
    <span class="muted">"“{meaning}”"</span>
  </li>
}
