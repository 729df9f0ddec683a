// What a thread has to do with the member who is reading it. Nobody else sees any of this.
import widgets/toasts
import ../../src/dismissals { Progress }
import ../../src/research
import ../../src/threads { ThreadPage }
import ./dismiss_button { DismissButton }
import ./reason_view { ReasonView }

pub view ThreadAside(page: ThreadPage) {
  <aside class="stack">
    if page.cousin_count is some(count) { <CousinCount count={count}/> }
    <section class="stack aside">
      <h2>"Your research"</h2>
      if page.reasons.is_empty() { <NoMatch page={page}/> } else { <Matching page={page}/> }
    </section>
  </aside>
}

view CousinCount(count: Size) {
  <section class="card stack aside cousins">
    <p class="figure">
      <strong>"{count}"</strong>
      if count == 1 { " member matches your query" } else { " members match your query" }
    </p>
    <p class="muted">
      if count == 0 {
        "It will wait here until someone arrives who is researching this line."
      } else {
        "Their research lists are private, so you'll meet them if they reply."
      }
    </p>
  </section>
}

view NoMatch(page: ThreadPage) {
  <p class="muted">"None of your lines match this query."</p>
  <button
    on.click={
      await Server.research.add(page.thread.question.line)
      toasts.show("It's on your list.", kind: :success)
    }
  >
    "Add this line to my research"
  </button>
}

view Matching(page: ThreadPage) {
  live thread = page.thread

  for reason in page.reasons {
    <ReasonView reason={reason} label={@thread.question.line}/>
  }
  if page.standing is :dismissed {
    <p class="muted">"You've dismissed this query. It will come back if it gets a new reply."</p>
  } else {
    <DismissButton progress={Progress { thread: @thread.number, last_reply: @thread.last_reply }}/>
  }
}
