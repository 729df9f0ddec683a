// A thread's replies, and the form that adds one.
import calls
import drafts
import editing { Draft }
import widgets/dialog
import ../../share/post { Body }
import ../../src/bulk_removal { Post }
import ../../src/replies { SeenReply, ShownReply }
import ./labels { Byline }
import ./refusals { in_local_time }
import ./remove_all_button { RemoveAllButton }

pub view Replies(thread: Int, shown: List<ShownReply>, total: Int) {
  if shown.is_empty() {
    <h2>"No replies yet"</h2>
  } else {
    <h2>{total.with_noun("reply", "replies")}</h2>
  }
  for reply in shown { <ReplyPost thread={thread} reply={reply}/> }
}

view ReplyPost(thread: Int, reply: ShownReply) {
  var is_editing = false

  <article class="stack reply" tabindex="-1">
    <header class="row">
      <Byline name={reply.author} at={reply.sent_at} is_edited={reply.is_edited}/>
      if reply.is_by_asker { <span class="badge">"Asker"</span> }
      <div class="row end">
        if reply.may_edit and not @is_editing {
          <button
            class="ghost small"
            aria-label="Edit reply {reply.number}"
            on.click={@is_editing = true}
          >
            "Edit"
          </button>
        }
        if reply.may_remove {
          <RemoveButton reply={SeenReply { thread, number: reply.number, body: reply.body }}/>
        }
        if reply.may_remove_all {
          <RemoveAllButton
            post={Post { thread, reply: reply.number }}
            aria-label="Remove all their posts, from reply {reply.number}"
          />
        }
      </div>
    </header>
    if @is_editing {
      <ReplyEditor thread={thread} reply={reply} on.close={@is_editing = false}/>
    } else {
      <p class="prose">{reply.body}</p>
    }
  </article>
}

view RemoveButton(reply: SeenReply) {
  live decision = calls.deciding_on(reply)

  <button
    class="ghost small"
    aria-label="Remove reply {reply.number}"
    on.click={
      if await dialog.confirm(
        "Remove this reply?",
        detail: "It can't be brought back.",
        accept: "Remove",
        is_destructive: true,
      ) {
        await Server.replies.remove(@decision.seen)
      }
    }
  >
    "Remove"
  </button>
}

view ReplyEditor(thread: Int, reply: ShownReply, on.close) {
  var draft = Draft.of(reply.body)

  <form
    edits={edit @draft}
    key={reply.number}
    on.submit={
      await Server.replies.change(thread, reply.number, form)
      await on.close()
    }
  >
    <div>
      <textarea aria-label="Edited reply" value={edit @draft} required autofocus></textarea>
    </div>
    <footer>
      <button class="primary">"Save"</button>
      <button type="button" on.click={on.close()}>"Cancel"</button>
    </footer>
  </form>
}

pub view ReplyForm(thread: Int, on.post) {
  var draft = Draft<Body>.blank()

  <form
    class="card"
    edits={edit @draft}
    key={thread}
    on.submit={
      await Server.replies.add(thread, form) catch refusal { fail in_local_time(refusal) }
      form.reset()
      await on.post()
    }
  >
    <div>
      <label>
        "Your reply"
        <textarea
          value={edit @draft}
          placeholder="Share what you know, and where you found it."
          required
        ></textarea>
      </label>
    </div>
    <drafts.Autosave name="reply"/>
    <footer><button class="primary">"Post reply"</button></footer>
  </form>
}
