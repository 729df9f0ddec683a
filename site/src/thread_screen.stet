// One thread: its query, and the replies.
import ../../src/replies
import ../../src/threads { ThreadPage }
import ./labels { Byline, LineLabel }
import ./reply_views { Replies }
import ./shell { Shell }

view ThreadScreen(number: Int) at "/queries/{number}" in Shell {
  live thread = await Server.threads.one(number)
  live shown_replies = await Server.replies.list(number)

  <title>{@thread.question.title}</title>
  <div class="with-aside">
    <div class="stack thread">
      <QueryPost thread={@thread}/>
      <Replies thread={number} shown={@shown_replies}/>
    </div>
  </div>
}

view QueryPost(thread: ThreadPage) {
  <article class="card stack query">
    <h1>{thread.question.title}</h1>
    <LineLabel line={thread.question.line}/>
    <p class="prose">{thread.question.body}</p>
    <footer class="row">
      <Byline name={thread.asker} at={thread.asked_at}/>
    </footer>
  </article>
}
