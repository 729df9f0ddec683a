// A member's own research list.
import calls
import editing { Draft }
import fields
import icons { Icon }
import extra/data_table
import widgets/dialog
import ../../share/line { Line }
import ../../share/soundex
import ../../src/access { OwnLine }
import ../../src/research
import ./labels { SoundCode }
import ./line_fields { LineFields }
import ./shell { Shell }

view ResearchScreen() at "/research" in Shell {
  live lines = await Server.research.list()

  <title>"My research"</title>
  <header>
    <hgroup>
      <h1>"My research"</h1>
      <p>
        <Icon name={icons.lock}/>
        " Only you can see this list. Askers are told how many members match their query, but never who."
      </p>
    </hgroup>
  </header>
  <NewLineForm/>
  <LineTable lines={@lines}/>
}

pub view NewLineForm() {
  var draft = Draft<Line>.blank()

  <form
    class="card new-line"
    edits={edit @draft}
    key={1}
    on.submit={
      await Server.research.add(form)
      form.reset()
    }
  >
    <LineFields line={edit @draft}/>
    <button class="primary">"Add line"</button>
  </form>
}

// A line as the table sorts it.
data Row { number: Int, surname: Text, code: Text, county: Text, years: Text }
Row is fields.Fields

fn Row.new(own: OwnLine) -> Row {
  Line { surname, county, .. } = own.line
  Row { number: own.number, surname, code: soundex.code(surname), county, years: own.line.years() }
}

view LineTable(lines: List<OwnLine>) {
  live columns = [
    data_table.column("surname", "Surname"),
    data_table.column("code", "Soundex"),
    data_table.column("county", "County"),
    data_table.column("years", "Years"),
    data_table.actions_column("Actions", width: 110),
  ]

  live rows = lines.map(own => Row(own))
  live table = data_table.table(
    @rows,
    row => "{row.number}",
    @columns,
    default_sort: "surname",
    is_paged: false,
  )

  <data_table.Table table={@table} label="Your lines" empty="You haven't listed any lines yet.">
    view cell(row, field) {
      own = lines.first_where(it => it.number == row.number) else return
      match field {
        "surname" => <strong>{row.surname}</strong>
        "code" => <SoundCode surname={row.surname}/>
        "actions" => <LineButtons own={own}/>
        else => "{@table.cell_text(row, field)}"
      }
    }
  </data_table.Table>
}

view LineButtons(own: OwnLine) {
  live decision = calls.deciding_on(own)
  live summary = own.line.summary()
  var is_editing = false

  <button class="ghost icon" aria-label="Edit {@summary}" on.click={@is_editing = true}>
    <Icon name={icons.pencil}/>
  </button>
  <button
    class="ghost icon"
    aria-label="Remove {@summary}"
    on.click={
      if await dialog.confirm(
        "Remove this line?",
        detail: @summary,
        accept: "Remove",
        is_destructive: true,
      ) {
        await Server.research.remove(@decision.seen)
      }
    }
  >
    <Icon name={icons.trash}/>
  </button>
  if @is_editing { <LineEditor own={own} on.close={@is_editing = false}/> }
}

view LineEditor(own: OwnLine, on.close) {
  var draft = Draft.of(own.line)

  <dialog.Dialog aria-label="Edit this line" class="line-editor" on.close={on.close()}>
    <form
      edits={edit @draft}
      key={own.number}
      on.submit={
        await Server.research.change(own.number, form)
        await on.close()
      }
    >
      <h2>"Edit this line"</h2>
      <LineFields line={edit @draft}/>
      <footer>
        <button class="primary">"Save"</button>
        <button type="button" on.click={on.close()}>"Cancel"</button>
      </footer>
    </form>
  </dialog.Dialog>
}
