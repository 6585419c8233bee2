import ./samples { ended, march, sample_book, with_mara }

// The days of March on which the turns start.
fn start_days(ladder: Ladder, today: Int, book: Book = sample_book()) -> List<Int> {
  turns(ladder, book, march(today).day_number())
    .map(turn => turn.starts - march(1).day_number() + 1)
}

test "a story that hasn't been pitched starts today" {
  expect start_days(Ladder { waiting: ["mara", "noor", "otto"] }, today: 2) == [2, 9, 12]
  expect start_days(Ladder {}, today: 2).is_empty()
}

test "turns follow the open pitch's usual wait, and slip once it's overdue" {
  expect start_days(with_mara(), today: each(2, 5, 9)) == [9, 12, 26]
  expect start_days(with_mara(), today: 11) == [11, 14, 28]
}

test "an early refusal moves every turn forward, but not into the past" {
  var ladder = with_mara()
  ladder.end_pitch(ended(:refused, 4))
  expect start_days(ladder, today: 4) == [4, 7, 21]
  expect start_days(ladder, today: 6) == [6, 9, 23]

  // The writer has flown west since they logged it.
  expect start_days(ladder, today: 3) == [4, 7, 21]
}

test "an editor who isn't taking pitches takes no time, unless they have the story" {
  var book = sample_book()
  for id in ["mara", "otto"] {
    if edit book.get(id) is some(entry) { entry.takes_pitches = false }
  }

  expect start_days(with_mara(), today: 2, book: book) == [9, 12, 12]
}

test "a turn that starts on the last useful date is in time" {
  (last_useful, in_time) = each((1, 0), (8, 0), (9, 1), (11, 1), (12, 2), (25, 2), (26, 3))
  expect cutoff(with_mara(), sample_book(), march(2).day_number(), march(last_useful).day_number())
    == in_time
}

test "a story's limit only shortens a turn, and an editor's own can also lengthen it" {
  var ladder = Ladder { waiting: ["mara", "noor", "otto", "pia"], story_limit: 4 }
  expect start_days(ladder, today: 1) == [1, 5, 8, 12]
  ladder.set_own_limit("mara", 10)
  ladder.set_own_limit("noor", 1)
  expect start_days(ladder, today: 1) == [1, 11, 12, 16]
}

test "a limit gives a skipped editor no time, and doesn't shorten an open pitch" {
  var book = sample_book(), ladder = Ladder { ..with_mara(), story_limit: 1 }
  if edit book.get("otto") is some(otto) { otto.takes_pitches = false }
  ladder.set_own_limit("otto", 5)
  expect start_days(ladder, today: 2, book: book) == [9, 10, 10]
}
