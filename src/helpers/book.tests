// Filling and changing the server's editor book, as its admin.
import calls { Edit }
import /share/editor { Editor }
import /share/samples { mara, noor, otto, pia }
import /src/account { signed_in }
import /src/editors

pub data EditorIds { mara: Text, noor: Text, otto: Text, pia: Text }

pub fn fill_book() -> EditorIds {
  admin = signed_in("admin")
  EditorIds {
    otto: admin.send(Server.editors.add(otto)),
    mara: admin.send(Server.editors.add(mara)),
    pia: admin.send(Server.editors.add(pia)),
    noor: admin.send(Server.editors.add(noor)),
  }
}

pub fn change_entry(id: Str, was: Editor, now: Editor) {
  _ = signed_in("admin").send(Server.editors.update(id, Edit.of(was, now)))
}

pub fn turn_off(id: Str, entry: Editor) {
  change_entry(id, entry, Editor { ..entry, takes_pitches: false })
}
