// Proves what stays the same when the book or the story is edited, or the ladder is abridged.
part of outlook

pub proof fn no_edit_to_the_book_moves_a_pitch(
  ladder: Ladder,
  book: Book,
  edited: Book,
  today: DayNumber,
  last_useful: DayNumber,
) {
  // This is all that State.rules promises of an edit.
  require every id, listed in book {
    edited.get(id)?.original_outlet() == listed.original_outlet()
  }

  spec before = Outlook(ladder, book, today, last_useful)
  spec after = Outlook(ladder, edited, today, last_useful)
  claim every i, rung in before.tried {
    if book.has(rung.editor_id) { after.tried[i].editor.outlet == rung.editor.outlet }
  }

  claim if before.holder() is some(holder) and book.has(holder.editor_id) {
    after.holder()?.editor.outlet == holder.editor.outlet
  }
}

// Only the pitches decide a deadline, and the day that an answer is due by one. The book, the
// limits, the ranking and the dates may all be different.
pub proof fn no_edit_moves_a_deadline(
  ladder: Ladder,
  edited: Ladder,
  books: (Book, Book),
  todays: (DayNumber, DayNumber),
  last_usefuls: (DayNumber, DayNumber),
) {
  // The mutations that edit the book, a limit, the ranking or the idea all claim this.
  require edited.pitches == ladder.pitches

  spec before = Outlook(ladder, books.0, todays.0, last_usefuls.0)
  spec after = Outlook(edited, books.1, todays.1, last_usefuls.1)
  claim every i, rung in before.tried {
    after.tried[i].deadline == rung.deadline
      and after.tried[i].first_deadline == rung.first_deadline
      and (rung.deadline is none or after.tried[i].ends == rung.ends)
  }
}

// The list of stories is drawn from abridged ladders. All that it lacks is the notes and the
// deadlines on the pitches before the last, which it doesn't show.
pub proof fn the_list_agrees_with_the_story(
  ladder: Ladder,
  short: Ladder,
  book: Book,
  today: DayNumber,
  last_useful: DayNumber,
) {
  require identical(short, ladder.abridged())

  spec whole = Outlook(ladder, book, today, last_useful)
  spec listed = Outlook(short, book, today, last_useful)
  claim listed.tried.size == whole.tried.size and listed.tried.last() == whole.tried.last()
  claim every i, rung in whole.tried {
    i == whole.tried.size - 1
      or listed.tried[i] == Rung { ..rung, note: "", deadline: none, first_deadline: none }
  }

  claim listed.waiting == whole.waiting and listed.cutoff == whole.cutoff
  claim listed.late_yes == whole.late_yes and listed.last_logged == whole.last_logged

  prove short.pitches.last() == ladder.pitches.last()
  prove short.answered_late() == ladder.answered_late()
  prove projection.free_from(short, book, today) == projection.free_from(ladder, book, today)
  prove every id: Text {
    projection.days_with(short, book, id) == projection.days_with(ladder, book, id)
  }

  prove every i, turn in projection.turns(ladder, book, today) {
    projection.turns(short, book, today)[i] == turn
  }
}
