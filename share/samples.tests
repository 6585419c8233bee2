// The editors, the story and the dates that the tests have in common. A test's dates are worked out
// by hand from these: Mara takes 7 days, Noor 3, Otto 14 and Pia 2, the story's last useful date is
// March 20, and a scene starts on Monday, March 1, 2027.
import time { Date }
import ./correction { Details }
import ./editor { Book, Editor, Name }
import ./ladder { Ladder }
import ./pitch { Day, Ending, LateYes, Outcome, Pitch, Remark }
import ./story { Idea }

pub fn january(day: Int) -> Day { Date { year: 2027, month: 1, day } }
pub fn march(day: Int) -> Day { Date { year: 2027, month: 3, day } }

pub const mara = Editor { name: "Mara", outlet: "The Ledger", wait_days: 7 }
pub const noor = Editor { name: "Noor", outlet: "Fieldnotes", wait_days: 3 }
pub const otto = Editor { name: "Otto", outlet: "Longhand", wait_days: 14 }
pub const pia = Editor { name: "Pia", outlet: "The Daily", wait_days: 2 }

// Each editor's id is their name in lower case.
pub fn sample_book() -> Book {
  Map.of([mara, noor, otto, pia], it => (it.name.lower_ascii(), it))
}

pub fn bees() -> Idea { Idea { subject: "City bees", last_useful: march(20) } }

// ## What's logged. Each number is a day in March.

pub fn sent(editor_id: Str, day: Int, ending: Ending? = none, at: Name = "The Ledger") -> Pitch {
  Pitch { editor_id, sent_on: march(day), ending, outlet: at }
}

pub fn ended(outcome: Outcome, day: Int) -> Ending { Ending { outcome, day: march(day) } }

pub fn yes_from(editor_id: Str, day: Int) -> LateYes { LateYes { editor_id, day: march(day) } }

// The details of a pitch that has ended.
pub fn from_to(sent_on: Int, day: Int, note: Remark = "") -> Details {
  Details { sent_on: march(sent_on), day: march(day), note }
}

// Mara has had it since March 2, and the other three are waiting.
pub fn with_mara() -> Ladder {
  Ladder { pitches: [sent("mara", 2)], waiting: ["noor", "otto", "pia"] }
}
