// Proves that a writer loses nothing by waiting until the day that they're advised.
part of outlook

// Waiting until the day to move on by loses no try. If an editor is tight, any longer loses one.
pub proof fn the_day_to_move_on_by_is_the_last_safe_one(
  ladder: Ladder,
  book: Book,
  today: DayNumber,
  last_useful: DayNumber,
  later: DayNumber,
) {
  require later >= today

  spec ahead = Outlook(ladder, book, today, last_useful)
  spec then = Outlook(ladder, book, later, last_useful)
  claim (ahead.move_on_by() is none) == (ahead.tries_left() == 0)
  claim if ahead.move_on_by() is some(last_day) { today <= last_day <= last_useful }
  claim if ahead.move_on_by() is some(last_day) {
    loses_no_try = every i, rung in ahead.waiting {
      rung.can_be_tried() == then.waiting[i].can_be_tried()
    }

    then.waiting.size == ahead.waiting.size
      and (if later <= last_day { loses_no_try } else { ahead.tight() is none or not loses_no_try })
  }

  // Waiting puts every turn off by the same number of days.
  prove every i, rung in ahead.waiting {
    delay = max(0, later - ahead.waiting[0].starts)
    then.waiting[i].can_be_tried() == (rung.can_be_tried() and rung.starts + delay <= last_useful)
  }
}

// If every editor would answer in time, they still would on the day to move on by, and not after.
pub proof fn following_the_advice_loses_no_answer(
  ladder: Ladder,
  book: Book,
  today: DayNumber,
  last_useful: DayNumber,
  later: DayNumber,
) {
  require later >= today

  claim if all_answer_in_time(ladder, book, today, last_useful)
      and Outlook(ladder, book, today, last_useful).move_on_by() is some(last_day) {
    (later <= last_day) == all_answer_in_time(ladder, book, later, last_useful)
  }
}

// If the story is withdrawn on some day, the next editor's turn ends in time just if that's no
// later than the advised one. With no advised day, it's too late for that already.
pub proof fn withdrawing_as_advised_leaves_time_for_the_next(
  ladder: Ladder,
  withdrawn: Ladder,
  book: Book,
  today: DayNumber,
  last_useful: DayNumber,
  later: DayNumber,
) {
  require identical(withdrawn.waiting, ladder.waiting) and withdrawn.keeps_limits(ladder)
  require withdrawn.pitches.last()?.ending?.day.day_number() == later

  spec ahead = Outlook(ladder, book, today, last_useful)
  spec then = Outlook(withdrawn, book, later, last_useful)
  claim if then.next() is some(next) and later >= ahead.latest_day() {
    (next.standing is :in_time) == (ahead.withdraw_by() is some(last_day) and later <= last_day)
  }

  claim if ahead.withdraw_by() is some(last_day) { ahead.latest_day() <= last_day < last_useful }

  proof the_editor_named_is_the_one_pitched(ladder, book, today, last_useful)
  proof the_editor_named_is_the_one_pitched(withdrawn, book, later, last_useful)
  proof the_next_turn_starts_when_the_story_is_free(ladder, book, today, last_useful)
  proof the_next_turn_starts_when_the_story_is_free(withdrawn, book, later, last_useful)
  prove withdrawn.next_editor(book) == ladder.next_editor(book)
  prove projection.free_from(withdrawn, book, later) == later
}
