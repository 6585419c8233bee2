// Proves that the page offers just the editors and the days that the server would accept.
part of outlook

// The page advises `next`, and also offers `passed_over`. The server goes by `may_pitch`.
pub proof fn the_editor_named_is_the_one_pitched(
  ladder: Ladder,
  book: Book,
  today: DayNumber,
  last_useful: DayNumber,
) {
  spec ahead = Outlook(ladder, book, today, last_useful)
  claim ahead.next()?.editor_id == ladder.next_editor(book)
  claim every rung in ahead.passed_over() { not rung.editor.takes_pitches }
  claim every id: Text {
    is_offered =
      ahead.next()?.editor_id == id or (any rung in ahead.passed_over() { rung.editor_id == id })
    is_offered == ladder.may_pitch(id, book)
  }
}

// An answer is logged against the open pitch, and the page names its editor by `holder`.
pub proof fn the_editor_named_is_the_one_who_has_it(
  ladder: Ladder,
  book: Book,
  today: DayNumber,
  last_useful: DayNumber,
) {
  spec named = Outlook(ladder, book, today, last_useful).holder()?.editor_id
  claim if ladder.late_yes is some(sale) {
    named == sale.editor_id
  } else if ladder.is_sold() {
    named == ladder.pitches.last()?.editor_id
  } else {
    named == ladder.open_pitch()?.editor_id
  }
}

// When a story is free, the page offers a late yes from just those whom the server would accept.
pub proof fn a_late_yes_is_offered_from_each_editor_tried(
  ladder: Ladder,
  book: Book,
  today: DayNumber,
  last_useful: DayNumber,
  editor_id: Text,
) {
  spec ahead = Outlook(ladder, book, today, last_useful)
  claim if ahead.holder() is none {
    (any rung in ahead.came_back() { rung.editor_id == editor_id })
      == ladder.was_pitched_to(editor_id)
  }

  spec their_last = ladder.pitches.find_last_where(pitch => pitch.editor_id == editor_id)
  prove every i, rung in ahead.tried { rung.editor_id == ladder.pitches[i].editor_id }
  prove if ahead.holder() is none {
    every rung in ahead.tried { rung.standing is :ended(:refused | :withdrawn) }
  }

  prove if ahead.holder() is none and their_last is some(i) {
    ahead.came_back().has(ahead.tried[i])
  }
}

// A pitch has to be dated from the last entry to the last useful date, and an answer from its
// pitch.
pub proof fn a_form_always_has_a_day_that_fits(
  ladder: Ladder,
  book: Book,
  today: DayNumber,
  last_useful: DayNumber,
) {
  spec ahead = Outlook(ladder, book, today, last_useful)
  spec is_back_in_time = every pitch in ladder.pitches {
    pitch.ending is some(ending)
      and ending.outcome != :sold
      and ending.day.day_number() <= last_useful
  }

  claim ahead.can_log_pitch()
    == (is_back_in_time and ladder.late_yes is none and not ladder.waiting.is_empty())
  claim ahead.latest_day() >= today
  claim if ladder.last_logged() is some(day) { ahead.latest_day() >= day.day_number() }
}
