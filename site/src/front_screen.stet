// A member's front page.
import icons { Icon }
import ../../src/front_page { FrontPage, LineCount }
import ./reason_view { ReasonView }
import ./research_screen { NewLineForm }
import ./shell { Shell }
import ./thread_card { Pages, ThreadCard }

view FrontScreen(line: Int? = none, edit page: Int = 1) at "/" in Shell {
  live front = await Server.front_page.get(line, @page)

  <title>"Waiting for you"</title>
  if @front.lines.is_empty() {
    <FirstLine/>
  } else {
    <header>
      <hgroup>
        <h1>"Waiting for you"</h1>
        <p>"Queries that match your research, however long ago they were asked."</p>
      </hgroup>
      <a class="button primary" href="/ask"><Icon name={icons.feather}/>"Ask a query"</a>
    </header>
    <div class="with-aside">
      <div class="stack">
        <Matches front={@front}/>
        <Pages paging={@front.paging} page={edit @page}/>
      </div>
      <LineFilter lines={@front.lines} total={@front.match_count} chosen={line}/>
    </div>
  }
}

view FirstLine() {
  <header>
    <hgroup>
      <h1>"Who are you looking for?"</h1>
      <p>
        "Add a line that you're researching, and any query that has been waiting for you will appear here. Only you can see your list."
      </p>
    </hgroup>
  </header>
  <NewLineForm/>
}

view Matches(front: FrontPage) {
  if front.cards.is_empty() {
    <div class="empty">
      <Icon name={icons.hourglass}/>
      <p>
        "Nothing is waiting just now. Ask a query of your own, and it will wait for the next cousin to arrive."
      </p>
    </div>
  }
  for card in front.cards key card.summary.number {
    <ThreadCard summary={card.summary}>
      for reason in card.reasons { <ReasonView reason={reason} label={card.summary.line}/> }
    </ThreadCard>
  }
}

view LineFilter(lines: List<LineCount>, total: Int, chosen: Int?) {
  <aside class="stack aside">
    <h2>"Your lines"</h2>
    <nav class="line-filter" aria-label="Your lines">
      <a href="/" aria-current={if chosen is none { "true" }}>
        <strong>"All lines"</strong>
        <span class="badge">"{total}"</span>
      </a>
      for counted in lines.sorted_by(it => it.own.line.surname.lower_ascii())
          key counted.own.number {
        own = counted.own
        <a
          href="/?line={own.number}"
          aria-label={own.line.summary()}
          aria-current={if chosen == own.number { "true" }}
        >
          <div>
            <strong>{own.line.surname}</strong>
            <small class="muted">"{own.line.county}, {own.line.years()}"</small>
          </div>
          <span class="badge" class.primary={counted.count > 0}>"{counted.count}"</span>
        </a>
      }
    </nav>
    <a href="/research">"Add or edit lines"</a>
  </aside>
}
