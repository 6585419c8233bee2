// The editor book.
import fields
import icons { Icon }
import extra/data_table
import ../../share/editor { Listing }
import ../../src/editors
import ./layout { Shell }

data BookRow {
  id: Text,
  name: Text,
  outlet: Text,
  email: Text,
  wants: Text,
  wait_days: Int,
  takes_pitches: Bool,
}

BookRow is fields.Fields

fn BookRow.new(listing: Listing) -> BookRow {
  editor = listing.editor
  BookRow {
    id: listing.id,
    name: editor.name,
    outlet: editor.outlet,
    email: editor.email.map(address => "{address}") else "",
    wants: editor.wants,
    wait_days: editor.wait_days,
    takes_pitches: editor.takes_pitches,
  }
}

view BookScreen() at "/editors" in Shell {
  live book = await Server.editors.list()

  <title>"Editor book"</title>
  <header>
    <hgroup>
      <h1>"Editor book"</h1>
      <p>"Everyone the collective pitches to. Their usual waits set the dates on every ladder."</p>
    </hgroup>
  </header>
  if @book.is_empty() {
    <div class="empty">
      <Icon name={icons.book_user}/>
      <h2>"The book is empty"</h2>
      <p>"A coordinator adds the editors, and writers then rank them for each story."</p>
    </div>
  } else {
    <BookTable rows={@book.map(listing => BookRow(listing))}/>
  }
}

view BookTable(rows: List<BookRow>) {
  live columns = [
    data_table.column("name", "Editor", also_shows: ["email"]),
    data_table.column("outlet", "Outlet", cell_class: "wrap", also_shows: ["wants"]),
    data_table.column("wait_days", "Usual wait"),
  ]
  live table = data_table.table(rows, row => row.id, @columns, default_sort: "name")

  <data_table.Search table={@table}/>
  <data_table.Table table={@table} label="Editors">
    view cell(row, field) { <BookCell row={row} field={field}/> }
  </data_table.Table>
  if @table.page_count > 1 { <data_table.Footer table={@table}/> }
}

view BookCell(row: BookRow, field: Str) {
  match field {
    "name" => <div class="two-lines"><strong>{row.name}</strong><small>{row.email}</small></div>
    "outlet" => <div class="two-lines"><cite>{row.outlet}</cite><small>{row.wants}</small></div>
    "wait_days" if row.takes_pitches => "{row.wait_days.with_noun("day", "days")}"
    else => <span class="badge">"Not taking pitches"</span>
  }
}
