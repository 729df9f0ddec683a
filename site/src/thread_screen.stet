// One thread: its query, and the replies.
import calls
import router
import widgets/dialog
import widgets/toasts
import ../../src/bulk_removal { Post }
import ../../src/replies
import ../../src/sightings
import ../../src/threads { SeenThread, ThreadPage }
import ./duplicate_form { DuplicateForm }
import ./labels { Byline, LineLabel }
import ./remove_all_button { RemoveAllButton }
import ./reply_views { Replies, ReplyForm }
import ./shell { Shell }
import ./thread_aside { ThreadAside }
import ./thread_card { Pages }

view ThreadScreen(number: Int, edit page: Int = 1) at "/queries/{number}" in Shell {
  live query = await Server.threads.one(number)
  live shown = await Server.replies.list(number, @page)

  // Nobody asked for this save, so if it fails it's tried again, and they aren't troubled with it.
  task mark_as_seen {
    run while not @query.is_seen

    loop {
      _ = await Server.sightings.mark([number]) catch _ {}
      await sleep(10s)
    }
  }

  <title>{@query.thread.question.title}</title>
  <div class="with-aside">
    <div class="stack">
      <QueryPost page={@query}/>
      <Replies thread={number} shown={@shown.replies} total={@shown.paging.total}/>
      <Pages paging={@shown.paging} page={edit @page}/>
      <ReplyForm thread={number} on.post={@page = @shown.paging.page_count}/>
    </div>
    <ThreadAside page={@query}/>
  </div>
}

view QueryPost(page: ThreadPage) {
  live question = page.thread.question
  var is_duplicate = false

  <article class="card stack query">
    <p class="row muted">
      "Query no. {page.thread.number}"
      if page.is_solved { <span class="badge success">"Solved"</span> }
    </p>
    <h1>{@question.title}</h1>
    <LineLabel line={@question.line}/>
    <p class="prose">{@question.body}</p>
    <footer class="row">
      <Byline name={page.asker} at={page.asked_at} is_edited={page.is_edited}/>
      <div class="row end">
        if page.may_change {
          <AskerButtons number={page.thread.number} is_solved={page.is_solved}/>
        }
        if page.may_remove { <RemoveButton thread={page.thread}/> }
        if page.may_move_replies {
          <button
            class="ghost small"
            aria-expanded={@is_duplicate}
            on.click={@is_duplicate = not @is_duplicate}
          >
            "Remove as a duplicate"
          </button>
        }
        if page.may_remove_all {
          <RemoveAllButton
            post={Post { thread: page.thread.number }}
            aria-label="Remove all their posts, from the query"
          />
        }
      </div>
    </footer>
    if @is_duplicate {
      <DuplicateForm duplicate={page.thread.number} on.close={@is_duplicate = false}/>
    }
  </article>
}

view AskerButtons(number: Int, is_solved: Bool) {
  <button class="ghost small" on.click={await Server.threads.set_solved(number, not is_solved)}>
    if is_solved { "Mark as unsolved" } else { "Mark as solved" }
  </button>
  <a class="button ghost small" href="/queries/{number}/edit" aria-label="Edit query">"Edit"</a>
}

view RemoveButton(thread: SeenThread) {
  live decision = calls.deciding_on(thread)

  <button
    class="ghost small"
    aria-label="Remove query"
    on.click={
      if await dialog.confirm(
        "Remove this query?",
        detail: "Any replies go with it, and it can't be brought back.",
        accept: "Remove",
        is_destructive: true,
      ) {
        await Server.threads.remove(@decision.seen)
        toasts.show("The query has been removed.")
        router.push("/")
      }
    }
  >
    "Remove"
  </button>
}
