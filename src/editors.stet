// The editor book, which everyone reads and the coordinators keep.
import server/backend { User }
import ../share/editor { Listing }
import ./state { State }

export query list(_user: User, db: State) -> List<Listing> {
  db.editors.all().map(row => Listing { id: row.key(), editor: row.value() })
}
