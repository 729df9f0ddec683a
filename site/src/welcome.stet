// What a visitor sees at any address: what the forum is for, and the way in.
import icons { Icon }
import ./sign_in { SignInForm }

pub view Welcome() {
  <main class="welcome">
    <div class="stack pitch">
      <Icon name={icons.tree_deciduous} class="emblem"/>
      <h1>"Queries that wait for cousins"</h1>
      <p class="lead">
        "Ask about an ancestor today. Whenever someone arrives who is researching the same family, even years from now, your question will be on their front page."
      </p>
      <ol>
        <li>
          <strong>"List your lines."</strong>
          " Each is a surname, a county and some years. Nobody else sees your list."
        </li>
        <li>
          <strong>"Meet the queries that were waiting."</strong>
          " Smyth finds Smith, since surnames are matched by their sound."
        </li>
        <li>
          <strong>"Share what you know,"</strong>
          " and leave questions of your own."
        </li>
      </ol>
    </div>
    <SignInForm/>
  </main>
}
