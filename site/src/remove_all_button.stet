// Removes all the posts of one post's author, once the moderator has been told what that takes.
import calls { Seen }
import router
import widgets/dialog
import widgets/toasts
import ../../src/bulk_removal { Plan, Post }

pub view RemoveAllButton(post: Post, ...button) {
  <button class="ghost small" on.click={await remove_all(post)} ...>
    "Remove all their posts"
  </button>
}

fn remove_all(post: Post) {
  plan = await Server.bulk_removal.plan(post)
  if await dialog.confirm(
    "Remove all of {plan.author}'s posts?",
    detail: consequences(plan),
    accept: "Remove all",
    is_destructive: true,
  ) {
    // allow(unchecked-edit): the dialog shows this very plan, which no refresh can change
    await Server.bulk_removal.remove(Seen.of(plan))
    toasts.show("The posts have been removed.")
    if plan.removes_thread { router.push("/") }
  }
}

// A figure that's zero is left out.
fn consequences(plan: Plan) -> Text {
  var going = List<Text>(), sentences = List<Text>()
  if plan.queries_to_go > 0 { going.push(plan.queries_to_go.with_noun("query", "queries")) }
  if plan.replies_to_go > 0 { going.push(plan.replies_to_go.with_noun("reply", "replies")) }
  if not going.is_empty() {
    sentences.push("{going.join(" and ")} will go, and can't be brought back.")
  }

  match plan.queries_to_stay {
    0 => {}
    1 => sentences.push("1 query will stay, since someone else has replied to it.")
    else =>
      sentences.push("{plan.queries_to_stay} queries will stay, since others have replied to them.")
  }

  sentences.join(" ")
}
