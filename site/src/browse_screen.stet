// Every query, to search or to leaf through.
import icons { Icon }
import widgets/tabs
import ../../src/browse { Results, Scope }
import ./labels { members_matching }
import ./layout { Field }
import ./shell { Shell }
import ./thread_card { Pages, ThreadCard }

view BrowseScreen(
  edit scope: Scope = :everything,
  edit surname: Text = "",
  edit words: Text = "",
  edit page: Int = 1,
) at "/queries" in Shell {
  live results =
    await Server.browse.search(@scope, @surname.first_bytes(200), @words.first_bytes(200), @page)

  <title>"Queries"</title>
  <header>
    <hgroup>
      <h1>"Queries"</h1>
      <p>"Everything that members have asked, with the latest activity first."</p>
    </hgroup>
    <a class="button primary" href="/ask"><Icon name={icons.feather}/>"Ask a query"</a>
  </header>
  <div class="with-aside">
    <search class="stack aside" on.input={@page = 1}>
      <h2>"Search"</h2>
      <Field label="A surname, however it's spelled" type="search" value={edit @surname}/>
      <Field label="A county, a parish or any words" type="search" value={edit @words}/>
      <p class="muted" role="status">{@results.paging.total.with_noun("query", "queries")}</p>
    </search>
    <div class="stack">
      <tabs.Tabs
        id="scopes"
        aria-label="Queries"
        items={Scope.all}
        selected={@scope}
        on.select={(@scope, @page) = (value, 1)}
      >
        view label(tab) { {title_of(tab)} }
      </tabs.Tabs>
      <tabs.Panel id="scopes" class="stack"><ResultList results={@results}/></tabs.Panel>
      <Pages paging={@results.paging} page={edit @page}/>
    </div>
  </div>
}

table title_of(scope: Scope) -> Str {
  :everything => "All"
  :unanswered => "Unanswered"
  :mine       => "Asked by me"
}

view ResultList(results: Results) {
  if results.threads.is_empty() {
    <div class="empty">
      <Icon name={icons.search}/>
      <p>"No queries were found. If you ask one, it will wait for whoever comes next."</p>
    </div>
  }
  for listed in results.threads key listed.summary.number {
    <ThreadCard summary={listed.summary}>
      view badges() {
        if listed.cousin_count is some(count) {
          <span class="badge" class.primary={count > 0}>{members_matching(count)}</span>
        }
      }
    </ThreadCard>
  }
}
