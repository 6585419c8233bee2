// The editor book, which everyone reads and the coordinators keep.
import calls { Edit }
import server/backend { Staff, Tx, User }
import ../share/editor { Editor, Listing, Name }
import ../share/naming { check_not_blank }
import ./state { State }

export query list(_user: User, db: State) -> List<Listing> {
  db.editors.all().map(row => Listing { id: row.key(), editor: row.value() })
}

// What the collective's pitches say about an editor. It names no writer and no story.
pub data Activity { editor_id: Text, pitches_held: Int, recent_wait: Int? }

const answers_to_sample = 10
const fewest_answers = 3

export query activity(_user: User, db: State) -> List<Activity> {
  db.editors.all().keys().map(editor_id => {
    newest_first = db.stories.all_by(it => it.answers).under(editor_id).reversed()
    waits = newest_first.limit(answers_to_sample).map(row => row.walk_key().2).sorted()
    Activity {
      editor_id,
      pitches_held: db.stories.count_by(it => it.holder, editor_id),
      recent_wait: if waits.size >= fewest_answers { waits[waits.size / 2] } else { none },
    }
  })
}

// allow(mass-assignment): a coordinator may set all but first_moved_from, which is replaced here.
export mutation add(_staff: Staff, edit db: State, edit tx: Tx, entry: Editor) -> Text {
  claim identical(db.stories, old db.stories)

  id = tx.new_id()
  check_not_blank<Name>(entry.name, field: "name")
  check_not_blank<Name>(entry.outlet, field: "outlet")
  check_not_listed(db, id, entry)
  db.editors.insert(id, Editor { ..entry, first_moved_from: none })
  id
}

// allow(mass-assignment): a coordinator may set all but first_moved_from, which is replaced here.
export mutation update(_staff: Staff, edit db: State, id: Text, change: Edit<Editor>) -> Editor {
  claim identical(db.stories, old db.stories)

  saved = db.editors.get(id) else fail calls.not_found("That editor isn't in the book.")
  var entry = Editor { ..change.over(saved), first_moved_from: saved.first_moved_from }
  if entry.outlet != saved.outlet { entry.first_moved_from = saved.original_outlet() }

  // An older release may have saved a blank or a duplicate, which needn't be renamed to be edited.
  if entry.name != saved.name { check_not_blank<Name>(entry.name, field: "name") }
  if entry.outlet != saved.outlet { check_not_blank<Name>(entry.outlet, field: "outlet") }
  if entry.name != saved.name or identity(entry) != identity(saved) {
    check_not_listed(db, id, entry)
  }

  db.editors.put(id, entry)
  entry
}

// With two entries, one editor could be waiting twice on a ladder.
fn check_not_listed(db: State, id: Str, entry: Editor) {
  wanted = identity(entry)
  for row in db.editors.all() {
    other = row.value()
    if row.key() != id and identity(other) == wanted {
      fail calls.invalid("{other.name} at {other.outlet} is already in the book.", field: "name")
    }
  }
}

fn identity(entry: Editor) -> (Text, Text) { (naming.key(entry.name), naming.key(entry.outlet)) }
