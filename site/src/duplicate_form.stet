// Removes a query as a duplicate, once the moderator has been told where its replies will go.
import calls { Seen }
import router
import widgets/dialog
import widgets/toasts
import ../../src/duplicates { MovePlan }
import ./layout { Field }

pub view DuplicateForm(duplicate: Int, on.close) {
  <form aria-label="Remove as a duplicate" on.submit={await remove(duplicate, form)}>
    <Field
      label="Number of the query to keep"
      name="kept"
      inputmode="numeric"
      autocomplete="off"
      data-never-store=""
      required
      autofocus
    />
    <footer>
      <button class="primary">"Continue"</button>
      <button type="button" on.click={on.close()}>"Close"</button>
    </footer>
  </form>
}

fn remove(duplicate: Int, kept: Int) {
  plan = await Server.duplicates.plan(duplicate, kept)
  if await dialog.confirm(
    "Remove this query as a duplicate of no. {kept}?",
    detail: consequences(plan),
    accept: "Remove duplicate",
    is_destructive: true,
  ) {
    // allow(unchecked-edit): this is the query as the moderator was asked, which no refresh changes
    await Server.duplicates.remove(Seen.of(plan.duplicate), kept)
    toasts.show("The duplicate has been removed.")
    router.push("/queries/{kept}")
  }
}

fn consequences(plan: MovePlan) -> Text {
  var text = "The query that stays is “{plan.title}”, about {plan.label.summary()}."
  if plan.reply_count > 0 {
    text += " {plan.reply_count.with_noun("reply", "replies")} will move to it."
  }

  "{text} This can't be undone."
}
