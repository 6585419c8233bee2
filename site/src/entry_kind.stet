// The kinds of entry that a writer logs, and what the page calls each.
import ../../share/correction { Logged }
import ../../share/pitch { Outcome }
import ../../share/story { Position }

pub type EntryKind = pitch | deadline | ending(Outcome) | late_yes

// The last entry on a rung that has a date of its own, which a new deadline doesn't.
pub fn last_dated(rung: Logged?) -> EntryKind {
  match rung {
    some(:pitch(pitch)) if pitch.ending is some(ending) => :ending(ending.outcome)
    some(:late_yes(_)) => :late_yes
    else => :pitch
  }
}

// The entry that an undo would take back.
pub fn last(position: Position) -> EntryKind {
  if position.last_pitch?.last_entry_is_deadline() == true { return :deadline }
  last_dated(position.last_rung())
}

pub data Wording { noun: Text, date_label: Text, note_hint: Text = "" }

pub fn wording(kind: EntryKind) -> Wording {
  match kind {
    :pitch => Wording { noun: "pitch", date_label: "Sent on" }
    :deadline => Wording { noun: "new deadline", date_label: "Theirs until" }
    :ending(:refused) => Wording {
      noun: "refusal",
      date_label: "Refused on",
      note_hint: "Optional. What did they say?",
    }
    :ending(:withdrawn) => Wording {
      noun: "withdrawal",
      date_label: "Withdrawn on",
      note_hint: "Optional. Remember to tell the editor too.",
    }
    :ending(:sold) => Wording {
      noun: "sale",
      date_label: "Sold on",
      note_hint: "Optional. The fee, length and deadline.",
    }
    :late_yes => Wording { ..wording(:ending(:sold)), noun: "late yes" }
  }
}
