// One thread: its query, and the replies.
import ../../src/threads { ThreadPage }
import ./labels { Byline, LineLabel }
import ./shell { Shell }

view ThreadScreen(number: Int) at "/queries/{number}" in Shell {
  live thread = await Server.threads.one(number)

  <title>{@thread.question.title}</title>
  <div class="with-aside">
    <div class="stack thread">
      <QueryPost thread={@thread}/>
    </div>
  </div>
}

view QueryPost(thread: ThreadPage) {
  <article class="card stack query">
    <h1>{thread.question.title}</h1>
    <LineLabel line={thread.question.line}/>
    <p class="prose">{thread.question.body}</p>
    <footer class="row">
      <Byline name={thread.asker} at={thread.asked_at}/>
    </footer>
  </article>
}
