// A story as its writer sees it.
import unicode
import ./ladder { Ladder }
import ./pitch { Day }

pub type Subject = Text
  where not unicode.trim(it).is_empty() and it.char_count() <= 160,
    "Say what it's about, in up to 160 characters."

pub type Notes = Text where it.char_count() <= 5_000, "Keep the notes to 5,000 characters."

pub data Idea { subject: Subject, last_useful: Day, notes: Notes = "" }
pub data OwnStory { key id: Text, idea: Idea, ladder: Ladder }
