// How surnames are matched, and the links that moderators have made.
import editing { Draft }
import widgets/toasts
import ../../share/pair { Pair, key_of }
import ../../share/soundex
import ../../src/account
import ../../src/spellings { ShownLink }
import ./layout { Field }
import ./line_fields { SurnameField }
import ./link_table { LinkTable }
import ./shell { Shell }
import ./suggestion_list { Suggestions }

view SpellingsScreen() at "/spellings" in Shell {
  live me = await Server.account.me()
  live links = await Server.spellings.links()
  live suggested = await Server.spellings.suggestions()

  <title>"Spellings"</title>
  <header>
    <hgroup>
      <h1>"Spellings"</h1>
      <p>
        "Clerks wrote down what they heard, so surnames are matched by sound. Moderators link the spellings that slip through."
      </p>
    </hgroup>
  </header>
  <div class="with-aside">
    <CompareForm links={@links} is_moderator={@me.is_moderator}/>
    <SoundexKey/>
  </div>
  if not @suggested.is_empty() {
    <Suggestions pairs={@suggested} is_moderator={@me.is_moderator}/>
  }
  <section>
    <h2>"Linked spellings"</h2>
    <LinkTable links={@links} is_moderator={@me.is_moderator}/>
  </section>
}

type Verdict = incomplete | same_code(Text) | linked | apart

fn verdict_on(first: Str?, second: Str?, links: [ShownLink]) -> Verdict {
  (some(one), some(other)) = (first, second) else return :incomplete
  if soundex.code(one) == soundex.code(other) { return :same_code(soundex.code(one)) }
  key = key_of(one, other)
  if links.any(link => link.pair.key() == key) { :linked } else { :apart }
}

view CompareForm(links: List<ShownLink>, is_moderator: Bool) {
  var draft = Draft<Pair>.blank()
  live verdict = verdict_on(@draft.first.value(), @draft.second.value(), links)

  <form
    class="card"
    edits={edit @draft}
    key={1}
    on.submit={
      if @verdict is not :apart { return }
      if is_moderator {
        await Server.spellings.link(form)
        toasts.show("They're linked, and will match from now on.", kind: :success)
      } else {
        await Server.spellings.suggest(form)
        toasts.show("Thank you. A moderator will take a look.", kind: :success)
      }
      form.reset()
    }
  >
    <h2>"Do two spellings match?"</h2>
    <div class="pair">
      <SurnameField label="One spelling" surname={edit @draft.first}/>
      <SurnameField label="Another spelling" surname={edit @draft.second}/>
    </div>
    <div role="status">
      match @verdict {
        :incomplete => <p class="muted">"Try Smith and Smyth, and then Knowles and Noles."</p>
        :same_code(code) => <p class="alert success">"These match, since both are {code}."</p>
        :linked => <p class="alert success">"These match, since a moderator has linked them."</p>
        :apart => <p class="alert warning">"These have different codes, so they don't match."</p>
      }
    </div>
    if @verdict is :apart {
      <Field label="Why they're one name (optional)" value={edit @draft.note}/>
      if not is_moderator {
        <small class="muted">
          "Moderators see your suggestion without your name. If they link the two, every member can read your reason."
        </small>
      }
      <footer>
        <button class="primary">
          if is_moderator { "Link them" } else { "Suggest a link" }
        </button>
      </footer>
    }
  </form>
}

view SoundexKey() {
  <aside class="stack aside">
    <h2>"How Soundex works"</h2>
    <p>
      "Keep the first letter, and write a digit for each of the next three consonant sounds. Fill up with zeros."
    </p>
    <dl>
      for i, letters in ["B F P V", "C G J K Q S X Z", "D T", "L", "M N", "R"] key i {
        <dt>"{i + 1}"</dt>
        <dd>{letters}</dd>
      }
    </dl>
  </aside>
}
