// A user's own account.
import editing { Draft }
import widgets/dialog
import widgets/toasts
import ../../src/account { UserName }
import ../../src/state { Frequency }
import ./layout { Field }
import ./shell { Shell }

view AccountScreen() at "/account" in Shell {
  live me = await Server.account.me()

  <title>"Your account"</title>
  <h1>"Your account"</h1>
  <div class="columns">
    <div class="stack">
      <NameForm name={@me.name}/> <MailChoice
        wants_reply_mail={@me.wants_mail}
        match_mail={@me.match_mail}
      />
    </div>
    <div class="stack">
      <PasswordForm/> if not @me.is_moderator { <Leaving/> }
    </div>
  </div>
}

view NameForm(name: UserName) {
  var draft = Draft.of(name)

  <form
    class="card"
    edits={edit @draft}
    key={1}
    on.submit={
      await Server.account.rename(form)
      toasts.show("Your name has been changed.", kind: :success)
    }
  >
    <h2>"Name"</h2>
    <Field label="The name on your posts" value={edit @draft} required autocomplete="name"/>
    <button>"Change name"</button>
  </form>
}

view MailChoice(wants_reply_mail: Bool, match_mail: Frequency) {
  // Each field shows what's being saved until the server replies.
  live is_on = Server.account.set_wants_mail.pending.last()?.args.wants_mail else wants_reply_mail
  live frequency = Server.account.set_match_mail.pending.last()?.args.frequency else match_mail

  <section class="card stack">
    <h2>"Email"</h2>
    <label>
      <input
        type="checkbox"
        role="switch"
        checked={@is_on}
        on.change={Server.account.set_wants_mail(checked)}
      />
      "Email me replies to threads that I've written in"
    </label>
    <label>
      "Email me about new matches"
      <select value={@frequency} on.change={Server.account.set_match_mail(value)}>
        <option value="daily">"Daily"</option>
        <option value="weekly">"Weekly"</option>
        <option value="off">"Never"</option>
      </select>
      <small>"It's sent at 07:00 UTC if anything is new, and on Mondays if it's weekly."</small>
    </label>
    <p class="muted">
      "A cousin may not turn up for years. Other members aren't shown your address, though moderators are."
    </p>
  </section>
}

view PasswordForm() {
  var is_changed = false

  <form
    class="card"
    on.submit={
      @is_changed = false
      await Server.account.change_password(form)
      form.reset()
      @is_changed = true
    }
  >
    <h2>"Password"</h2>
    <Field
      label="Current password"
      name="old_password"
      type="password"
      required
      autocomplete="current-password"
    />
    <Field
      label="New password"
      name="new_password"
      type="password"
      required
      autocomplete="new-password"
    />
    <button>"Change password"</button>
    <p role="status">
      if @is_changed { "Your password has been changed." }
    </p>
  </form>
}

view Leaving() {
  live consequences = "Your account, your research list and the record of what you've seen will be erased. Your queries and replies will stay, under your name."

  action leave() {
    skip if running

    if await dialog.confirm(
      "Leave for good?",
      detail: @consequences,
      accept: "Leave",
      is_destructive: true,
    ) {
      await Server.account.leave()
      Server.sign_out("/")
    }
  }

  <section class="card stack">
    <h2>"Leaving"</h2>
    <p class="muted">{@consequences}</p>
    <button on.click={leave()}>"Leave the forum"</button>
  </section>
}
