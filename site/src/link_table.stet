// The table of linked spellings.
import fields
import locale
import extra/data_table { DataTable }
import widgets/dialog
import ../../share/pair { Pair }
import ../../share/soundex
import ../../src/spellings { ShownLink }
import ./labels { SoundCode }

// The table's search takes Þ for a letter of its own, so `aliases` has the surnames both ways.
data Row {
  first: Text,
  second: Text,
  aliases: Text,
  note: Text,
  moderator: Text,
  linked_at: Moment,
}

Row is fields.Fields

fn Row.new(link: ShownLink) -> Row {
  Pair { first, second, note } = link.pair
  with_th = soundex.fold("{first} {second}")
  aliases = "{with_th} {with_th.replace("th", "þ")}"
  Row { first, second, aliases, note, moderator: link.moderator, linked_at: link.linked_at }
}

pub view LinkTable(links: List<ShownLink>, is_moderator: Bool) {
  live columns = [
    data_table.column("first", "Spelling", also_shows: ["aliases"]),
    data_table.column("second", "Linked with"),
    data_table.column("note", "Why", sortable: false, cell_class: "wrap"),
    data_table.column("moderator", "Linked by"),
    data_table.column("linked_at", "On"),
    data_table.actions_column("Actions", width: 100),
  ].filter(column => is_moderator or not column.is_actions)

  live rows = links.map(link => Row(link))
  live table =
    data_table.table(@rows, row => "{row.first}/{row.second}", @columns, default_sort: "first")

  <DataTable table={@table} label="Linked spellings" empty="No spellings have been linked yet.">
    view cell(row, field) {
      link = links.first_where(it => it.pair.first == row.first and it.pair.second == row.second)
        else return
      match field {
        "first" => <Spelling surname={row.first}/>
        "second" => <Spelling surname={row.second}/>
        "linked_at" => "{locale.moment_date(row.linked_at)}"
        "actions" => <UnlinkButton pair={link.pair}/>
        else => "{@table.cell_text(row, field)}"
      }
    }
  </DataTable>
}

view Spelling(surname: Str) {
  <span><strong>{surname}</strong> " " <SoundCode surname={surname}/></span>
}

view UnlinkButton(pair: Pair) {
  <button
    class="ghost small"
    aria-label="Unlink {pair.names()}"
    on.click={
      if await dialog.confirm(
        "Unlink {pair.names()}?",
        detail: "They'll stop matching, on every front page.",
        accept: "Unlink",
        is_destructive: true,
      ) {
        await Server.spellings.unlink(pair)
      }
    }
  >
    "Unlink"
  </button>
}
