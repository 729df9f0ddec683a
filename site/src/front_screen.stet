// A member's front page.
import icons { Icon }
import widgets/tabs
import ../../src/browse { Results }
import ../../src/dismissals { Progress }
import ../../src/front_page { Card, Shelf }
import ../../src/sightings
import ./dismiss_button { DismissButton }
import ./front_aside { LineFilter, LineSelect, OwnQueries }
import ./reason_view { ReasonView }
import ./research_screen { NewLineForm }
import ./shell { Shell }
import ./thread_card { Pages, ThreadCard }

view FrontScreen(
  line: Int? = none,
  edit shelf: Shelf = :waiting,
  edit page: Int = 1,
) at "/" in Shell {
  live front = await Server.front_page.get(@shelf, line, @page)
  live asked = await Server.browse.search(:mine, "", "", 1)

  <title>"Waiting for you"</title>
  if @front.lines.is_empty() {
    <FirstLine asked={@asked}/>
  } else {
    <header>
      <hgroup>
        <h1>"Waiting for you"</h1>
        <p>"Queries that match your research, however long ago they were asked."</p>
      </hgroup>
      <a class="button primary" href="/ask"><Icon name={icons.feather}/>"Ask a query"</a>
    </header>
    <div class="with-aside">
      <div class="stack">
        <LineSelect
          lines={@front.lines}
          total={@front.all_lines_count}
          chosen={line}
          shelf={@shelf}
        />
        <tabs.Tabs
          id="shelves"
          aria-label="Matches"
          items={Shelf.all}
          selected={@shelf}
          on.select={(@shelf, @page) = (value, 1)}
        >
          view label(tab) {
            match tab {
              :waiting => "Waiting ({@front.waiting_count})"
              :new => "New ({@front.new_count})"
              :dismissed => "Dismissed ({@front.dismissed_count})"
            }
          }
        </tabs.Tabs>
        <tabs.Panel id="shelves" class="stack">
          if @front.cards.is_empty() { <EmptyShelf shelf={@shelf}/> }
          if not @front.to_mark.is_empty() { <MarkAllButton threads={@front.to_mark}/> }
          for card in @front.cards key card.summary.number { <MatchCard card={card}/> }
        </tabs.Panel>
        <Pages paging={@front.paging} page={edit @page}/>
      </div>
      <aside class="stack">
        <LineFilter
          lines={@front.lines}
          total={@front.all_lines_count}
          chosen={line}
          shelf={@shelf}
        />
        if not @asked.threads.is_empty() { <OwnQueries asked={@asked}/> }
      </aside>
    </div>
  }
}

view FirstLine(asked: Results) {
  <header>
    <hgroup>
      <h1>"Who are you looking for?"</h1>
      <p>
        "Add a line that you're researching, and any query that has been waiting for you will appear here. Only you can see your list."
      </p>
    </hgroup>
  </header>
  <NewLineForm/>
  <h2>"A query finds you when it has"</h2>
  <div class="columns conditions">
    <Condition title="A surname like yours">
      "Smyth finds Smith, since they sound alike, and moderators link "
      <a href="/spellings">"other spellings"</a>
      "."
    </Condition>
    <Condition title="The same county">
      "Go by the county as it was then. If the family moved, add a line for each."
    </Condition>
    <Condition title="Years in common">
      "One shared year is enough, so a rough guess will do."
    </Condition>
  </div>
  <p>"You can also " <a href="/queries">"look through every query"</a> "."</p>
  if not asked.threads.is_empty() { <OwnQueries asked={asked}/> }
}

view Condition(title: Str, children: view()) {
  <div><h3>{title}</h3><p class="muted">children()</p></div>
}

view EmptyShelf(shelf: Shelf) {
  <div class="empty">
    <Icon name={icons.hourglass}/>
    match shelf {
      :waiting => <p>
        "Nothing is waiting just now. Ask a query of your own, and it will wait for the next cousin to arrive."
      </p>
      :new => <p>"Nothing is new. A query that finds you is listed here until you've seen it."</p>
      :dismissed => <p>"A query that you dismiss is kept here until it gets a new reply."</p>
    }
  </div>
}

view MarkAllButton(threads: List<Int>) {
  <div class="row">
    <button class="small end" on.click={await Server.sightings.mark(threads)}>
      <Icon name={icons.check_check}/>
      "Mark all as seen"
    </button>
  </div>
}

// Any more would fill a phone's screen. The thread's page has them all.
const most_reasons = 3

view MatchCard(card: Card) {
  live summary = card.summary
  live shown = min(most_reasons, card.reasons.size)

  <ThreadCard summary={@summary}>
    view badges() {
      if card.is_new { <span class="badge primary">"New"</span> }
      if card.standing is :returned { <span class="badge warning">"Back with a new reply"</span> }
    }
    view buttons() {
      if card.standing is not :dismissed {
        <DismissButton
          class="ghost small"
          aria-label="Dismiss {@summary.title}"
          progress={Progress { thread: @summary.number, last_reply: @summary.last_reply }}
        />
      }
    }
    for reason in card.reasons[..@shown] { <ReasonView reason={reason} label={@summary.line}/> }
    if card.reasons.size > @shown {
      <p class="muted more-reasons">
        "It matches {card.reasons.size - @shown} more of your lines."
      </p>
    }
  </ThreadCard>
}
