// An entry in the collective's editor book.
import email { Email }
import json { Json }
import unicode

// A form shows the message that follows each `where`.
pub type Name = Text
  where not unicode.trim(it).is_empty() and it.char_count() <= 80,
    "Enter a name of up to 80 characters."

pub type Advice = Text where it.char_count() <= 300, "Keep this to 300 characters."
pub type WaitDays = Int where 1 <= it <= 365, "Enter a number of days from 1 to 365."

pub data Editor {
  name: Name,
  outlet: Name,
  wait_days: WaitDays,  // How long they usually take to answer, with weekends counted.
  email: Email? = none,
  wants: Advice = "",
  takes_pitches: Bool = true,
}

// Every member may read all of an entry, and a coordinator may set all of it.
pub Editor is Json

pub data Listing { key id: Text, editor: Editor }

// Editors by id.
pub type Book = Map<Text, Editor>
