// The table of a member's lines, and what they can do with each.
import calls
import editing { Draft }
import fields
import icons { Icon }
import extra/data_table
import widgets/dialog
import widgets/menus
import ../../share/soundex
import ../../src/access { OwnLine }
import ../../src/front_page { LineCount }
import ../../src/research
import ./labels { SoundCode }
import ./line_fields { LineFields }

// A line as the table sorts it.
data Row { number: Int, surname: Text, code: Text, county: Text, years: Text, waiting: Int }
Row is fields.Fields

fn Row.new(counted: LineCount) -> Row {
  line = counted.own.line
  Row {
    number: counted.own.number,
    surname: line.surname,
    code: soundex.code(line.surname),
    county: line.county,
    years: line.years(),
    waiting: counted.count,
  }
}

pub view LineTable(lines: List<LineCount>) {
  live columns = [
    data_table.column("surname", "Surname"),
    data_table.column("code", "Soundex", cell_class: "wide-only"),
    data_table.column("county", "County"),
    data_table.column("years", "Years"),
    data_table.column("waiting", "Waiting for you"),
    data_table.actions_column("Actions"),
  ]

  live rows = lines.map(counted => Row(counted))
  live table = data_table.table(
    @rows,
    row => "{row.number}",
    @columns,
    default_sort: "surname",
    is_paged: false,
  )

  <data_table.Table table={@table} label="Your lines" empty="You haven't listed any lines yet.">
    view cell(row, field) {
      counted = lines.first_where(it => it.own.number == row.number) else return
      match field {
        "surname" => <strong>{row.surname}</strong>
        "code" => <SoundCode surname={row.surname}/>
        "waiting" if row.waiting == 0 => <span class="muted">"None"</span>
        "waiting" => <a href="/?line={row.number}">{row.waiting.with_noun("query", "queries")}</a>
        "actions" => <LineMenu own={counted.own}/>
        else => "{@table.cell_text(row, field)}"
      }
    }
  </data_table.Table>
}

view LineMenu(own: OwnLine) {
  live decision = calls.deciding_on(own)
  var is_editing = false

  action remove() {
    skip if running

    if await dialog.confirm(
      "Remove this line?",
      detail: own.line.summary(),
      accept: "Remove",
      is_destructive: true,
    ) {
      await Server.research.remove(@decision.seen)
    }
  }

  <menus.Menu class="ghost icon" aria-label="Actions for {own.line.summary()}">
    view label() { <Icon name={icons.ellipsis}/> }
    <menus.MenuLink href="/ask?line={own.number}">"Ask about this line"</menus.MenuLink>
    <menus.MenuItem on.click={@is_editing = true}>"Edit"</menus.MenuItem>
    <menus.MenuItem on.click={remove()}>"Remove"</menus.MenuItem>
  </menus.Menu>
  if @is_editing { <LineEditor own={own} on.close={@is_editing = false}/> }
}

view LineEditor(own: OwnLine, on.close) {
  var draft = Draft.of(own.line)

  <dialog.Dialog aria-label="Edit this line" class="line-editor" on.close={on.close()}>
    <form
      edits={edit @draft}
      key={own.number}
      on.submit={
        await Server.research.change(own.number, form)
        await on.close()
      }
    >
      <h2>"Edit this line"</h2>
      <LineFields line={edit @draft}/>
      <footer>
        <button class="primary">"Save"</button>
        <button type="button" on.click={on.close()}>"Cancel"</button>
      </footer>
    </form>
  </dialog.Dialog>
}
