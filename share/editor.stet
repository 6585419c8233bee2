// An entry in the collective's editor book.
import email { Email }
import json { Json }
import ./naming

// A form shows the message that follows each `where`.
pub type Name = Text where naming.can_be_saved(it, 80), "Enter a name of up to 80 characters."

pub type Advice = Text where it.char_count() <= 300, "Keep this to 300 characters."
pub type WaitDays = Int where 1 <= it <= 365, "Enter a number of days from 1 to 365."

pub data Editor {
  name: Name,
  outlet: Name,
  wait_days: WaitDays,  // How long they usually take to answer, with weekends counted.
  email: Email? = none,
  wants: Advice = "",
  takes_pitches: Bool = true,
  first_moved_from: Name? = none,  // The server sets this, the first time that `outlet` changes.
}

// Every member may read all of an entry.
pub Editor is Json

// Where the pitches went that were saved with no publication of their own. It never changes.
pub fn Editor.original_outlet(self) -> Name { @first_moved_from else @outlet }

pub data Listing { key id: Text, editor: Editor }

// Editors by id.
pub type Book = Map<Text, Editor>

pub fn book_of(listings: [Listing]) -> Book { Map.of(listings, it => (it.id, it.editor)) }
