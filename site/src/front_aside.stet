// What goes beside a front page: the member's lines, and the queries that they've asked.
import router
import ../../src/browse { Results }
import ../../src/front_page { LineCount, Shelf }
import ./labels { members_matching }

pub view LineFilter(lines: List<LineCount>, total: Int, chosen: Int?, shelf: Shelf) {
  <section class="stack aside your-lines">
    <h2>"Your lines"</h2>
    <nav class="line-filter" aria-label="Your lines">
      <a href={address_of(shelf, none)} aria-current={if chosen is none { "true" }}>
        <strong>"All lines"</strong>
        <span class="badge">"{total}"</span>
      </a>
      for counted in by_surname(lines) key counted.own.number {
        own = counted.own
        <a
          href={address_of(shelf, own.number)}
          aria-label={own.line.summary()}
          aria-current={if chosen == own.number { "true" }}
        >
          <div>
            <strong>{own.line.surname}</strong>
            <small class="muted">"{own.line.county}, {own.line.years()}"</small>
          </div>
          <span class="badge" class.primary={counted.count > 0}>"{counted.count}"</span>
        </a>
      }
    </nav>
    <a href="/research">"Add or edit lines"</a>
  </section>
}

// On a narrow screen the list above would come after all the cards, so this goes before them.
pub view LineSelect(lines: List<LineCount>, total: Int, chosen: Int?, shelf: Shelf) {
  <label class="line-select">
    "Your lines"
    <select value={chosen} on.change={router.push(address_of(shelf, value))}>
      <option value="">"All lines ({total})"</option>
      for counted in by_surname(lines) key counted.own.number {
        <option value={counted.own.number}>"{counted.own.line.summary()} ({counted.count})"</option>
      }
    </select>
  </label>
}

// Choosing a line stays on the New tab, and goes to Waiting from the others.
fn address_of(shelf: Shelf, line: Int?) -> Href {
  match (shelf, line) {
    (:new, some(number)) => "/?line={number}&shelf=new"
    (:new, none) => "/?shelf=new"
    (_, some(number)) => "/?line={number}"
    (_, none) => "/"
  }
}

fn by_surname(lines: [LineCount]) -> List<LineCount> {
  lines.sorted_by(it => it.own.line.surname.lower_ascii())
}

const most_shown = 3

pub view OwnQueries(asked: Results) {
  <section class="stack aside own-queries">
    <h2>"Your queries"</h2>
    <ul class="stack">
      for listed in asked.threads[..min(most_shown, asked.threads.size)] key listed.summary.number {
        summary = listed.summary
        <li>
          <a href="/queries/{summary.number}">{summary.title}</a>
          <small class="muted">
            if listed.cousin_count is some(count) { "{members_matching(count)} · " }
            {summary.reply_count.with_noun("reply", "replies")}
          </small>
        </li>
      }
    </ul>
    if asked.paging.total > most_shown {
      <a href="/queries?scope=mine">"See all {asked.paging.total}"</a>
    }
  </section>
}
