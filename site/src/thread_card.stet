// A thread in a list.
import icons { Icon }
import extra/data_table/pagination
import widgets/relative_time { RelativeTime }
import ../../src/listing { Paging, Summary }
import ./labels { LineLabel }

// `badges` follow the label, `children` the excerpt, and `buttons` end the footer.
pub view ThreadCard(summary: Summary, badges: view(), children: view(), buttons: view()) {
  <article class="card stack thread-card">
    <h2><a href="/queries/{summary.number}">{summary.title}</a></h2>
    <div class="row">
      <LineLabel line={summary.line}/>
      if summary.is_solved { <span class="badge success">"Solved"</span> }
      badges()
    </div>
    <p class="excerpt">{summary.excerpt}</p>
    children()
    <footer class="row">
      <p class="history">
        <span>
          "Asked by {summary.asker} " <RelativeTime at={summary.asked_at} is_past={true}/>
        </span>
        <ReplyCount summary={summary}/>
      </p>
      <div class="row end">buttons()</div>
    </footer>
  </article>
}

view ReplyCount(summary: Summary) {
  if summary.latest_reply is some(latest) {
    <span>
      <Icon name={icons.message_square}/>
      if summary.reply_count == 1 {
        "1 reply, "
      } else {
        "{summary.reply_count} replies, the latest "
      }
      "from {latest.author} "
      <RelativeTime at={latest.sent_at} is_past={true}/>
    </span>
  } else if not summary.is_solved {
    <span class="waiting"><Icon name={icons.hourglass}/>"Waiting for a first reply"</span>
  }
}

pub view Pages(paging: Paging, edit page: Int) {
  if paging.page_count > 1 {
    <pagination.Pagination
      page={paging.page}
      page_count={paging.page_count}
      on.change={
        @page = value
        Window.scroll("html", 0, 0)
      }
    />
  }
}
