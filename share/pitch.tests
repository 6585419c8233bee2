pub fn march(day: Int) -> Day { time.Date { year: 2027, month: 3, day } }

pub fn ended(outcome: Outcome, day: Int) -> Ending { Ending { outcome, day: march(day) } }

pub fn sent(editor_id: Str, day: Int, ending: Ending? = none, at: Name = "The Ledger") -> Pitch {
  Pitch { editor_id, sent_on: march(day), ending, outlet: at }
}

pub fn yes_from(editor_id: Str, day: Int) -> LateYes { LateYes { editor_id, day: march(day) } }

test "a pitch may follow a refusal or a withdrawal, even on the same day" {
  first = sent("mara", 1, ended(each(Outcome.refused, Outcome.withdrawn), 4))
  expect is_one_at_a_time([first, sent("noor", each(4, 5))])
}

test "a pitch can't follow one that's open, sold, or ended later" {
  first =
    each(sent("mara", 1), sent("mara", 1, ended(:sold, 2)), sent("mara", 1, ended(:refused, 5)))
  expect not is_one_at_a_time([first, sent("noor", 4)])
}
