// A user's own account.
import ../../src/account
import ./layout { Field }
import ./shell { Shell }

view AccountScreen() at "/account" in Shell {
  live me = await Server.account.me()

  <title>"Your account"</title>
  <h1>"Your account"</h1>
  <div class="columns account">
    <div class="stack"><MailChoice wants_mail={@me.wants_mail}/></div>
    <PasswordForm/>
  </div>
}

view MailChoice(wants_mail: Bool) {
  // The switch shows what's being saved until the server replies.
  live is_on = Server.account.set_wants_mail.pending.last()?.args.wants_mail else wants_mail

  <section class="card stack">
    <h2>"Email"</h2>
    <label>
      <input
        type="checkbox"
        role="switch"
        checked={@is_on}
        on.change={Server.account.set_wants_mail(checked)}
      />
      "Email me replies to threads that I've written in"
    </label>
    <p class="muted">
      "A cousin may not turn up for years. Other members aren't shown your address, though moderators are."
    </p>
  </section>
}

view PasswordForm() {
  var is_changed = false

  <form
    class="card"
    on.submit={
      @is_changed = false
      await Server.account.change_password(form)
      form.reset()
      @is_changed = true
    }
  >
    <h2>"Password"</h2>
    <Field
      label="Current password"
      name="old_password"
      type="password"
      required
      autocomplete="current-password"
    />
    <Field
      label="New password"
      name="new_password"
      type="password"
      required
      autocomplete="new-password"
    />
    <button class="primary">"Change password"</button>
    <p role="status">
      if @is_changed { "Your password has been changed." }
    </p>
  </form>
}
