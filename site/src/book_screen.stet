// The editor book.
import fields
import icons { Icon }
import extra/data_table
import ../../share/editor { Listing }
import ../../src/account
import ../../src/editors { Activity }
import ./days
import ./editor_dialog { EditEditorDialog, NewEditorDialog }
import ./layout { Shell }

data BookRow {
  id: Text,
  name: Text,
  outlet: Text,
  email: Text,
  wants: Text,
  wait_days: Int,
  takes_pitches: Bool,
  recent_wait: Int?,
  pitches_held: Int,
}

BookRow is fields.Fields

fn BookRow.new(listing: Listing, activity: Activity?) -> BookRow {
  editor = listing.editor
  BookRow {
    id: listing.id,
    name: editor.name,
    outlet: editor.outlet,
    email: editor.email.map(address => "{address}") else "",
    wants: editor.wants,
    wait_days: editor.wait_days,
    takes_pitches: editor.takes_pitches,
    recent_wait: activity?.recent_wait,
    pitches_held: activity?.pitches_held else 0,
  }
}

view BookScreen() at "/editors" in Shell {
  live book = await Server.editors.list()
  live activity = await Server.editors.activity()
  live may_edit = await Server.account.is_coordinator()
  live rows =
    @book.map(listing => BookRow(listing, @activity.first_where(it => it.editor_id == listing.id)))
  var is_adding = false
  var edited_id: Text? = none

  <title>"Editor book"</title>
  <header>
    <hgroup>
      <h1>"Editor book"</h1>
      <p>"Everyone the collective pitches to. Their usual waits set the dates on every ladder."</p>
    </hgroup>
    if @may_edit {
      <button class="primary" on.click={@is_adding = true}>
        <Icon name={icons.plus}/>"Add an editor"
      </button>
    }
  </header>
  if @book.is_empty() {
    <div class="empty">
      <Icon name={icons.book_user}/>
      <h2>"The book is empty"</h2>
      <p>"A coordinator adds the editors, and writers then rank them for each story."</p>
    </div>
  } else {
    <BookTable rows={@rows} may_edit={@may_edit} on.open={@edited_id = value}/>
    <p class="muted">
      "“Lately” is the median of an editor's last ten answers to anyone in the collective, once there are three. “Out now” counts the pitches that they hold. Neither says whose they are, or what about."
    </p>
  }

  if @is_adding { <NewEditorDialog on.close={@is_adding = false}/> }
  if @book.first_where(it => it.id == @edited_id) is some(listing) {
    <EditEditorDialog listing={listing} on.close={@edited_id = none}/>
  }
}

view BookTable(rows: List<BookRow>, may_edit: Bool, on.open: Text) {
  live columns = [
    data_table.column("name", "Editor", also_shows: ["email"]),
    data_table.column("outlet", "Publication", cell_class: "wrap", also_shows: ["wants"]),
    data_table.column("wait_days", "Usual wait"),
    data_table.column("recent_wait", "Lately", searchable: false),
    data_table.column("pitches_held", "Out now", searchable: false),
    data_table.actions_column("Edit"),
  ].filter(column => may_edit or not column.is_actions)
  live table = data_table.table(rows, row => row.id, @columns, default_sort: "name")

  <data_table.Search table={@table}/>
  <data_table.Table table={@table} label="Editors">
    view cell(row, field) {
      if field == "actions" {
        <button class="ghost icon small" aria-label="Edit {row.name}" on.click={on.open(row.id)}>
          <Icon name={icons.pencil}/>
        </button>
      } else {
        <BookCell row={row} field={field}/>
      }
    }
  </data_table.Table>
  if @table.page_count > 1 { <data_table.Footer table={@table}/> }
}

view BookCell(row: BookRow, field: Str) {
  match field {
    "name" => <div class="two-lines"><strong>{row.name}</strong><small>{row.email}</small></div>
    "outlet" => <div class="two-lines"><cite>{row.outlet}</cite><small>{row.wants}</small></div>
    "wait_days" if row.takes_pitches => "{days.count(row.wait_days)}"
    "wait_days" => <span class="badge">"Not taking pitches"</span>
    "recent_wait" => <RecentWait lately={row.recent_wait} usual={row.wait_days}/>
    else => <span class="held" class.muted={row.pitches_held == 0}>{row.pitches_held}</span>
  }
}

// A wait that has drifted this many days from the book's is pointed out.
const notable_drift = 3

view RecentWait(lately: Int?, usual: Int) {
  <span class="lately">
    match lately {
      none => <span class="muted">"–"</span>
      some(wait) if wait >= usual + notable_drift => <span class="badge warning">
        "Slower: {days.count(wait)}"
      </span>
      some(wait) if wait <= usual - notable_drift => <span class="badge success">
        "Quicker: {days.count(wait)}"
      </span>
      some(wait) => "{days.count(wait)}"
    }
  </span>
}
