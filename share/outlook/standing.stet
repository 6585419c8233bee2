// Proves where a story stands: its status, its next turn, and how many editors can be tried.
part of outlook

proof fn the_next_turn_starts_when_the_story_is_free(
  ladder: Ladder,
  book: Book,
  today: DayNumber,
  last_useful: DayNumber,
) {
  spec ahead = Outlook(ladder, book, today, last_useful)
  claim if ahead.next() is some(next) { next.starts == projection.free_from(ladder, book, today) }
  claim if ahead.next() is some(next) {
    book.get(next.editor_id) is some(listed)
      and next.ends - next.starts
        == (ladder.limit_for(next.editor_id, listed.wait_days) else listed.wait_days)
      and (next.standing is :in_time) == (next.ends <= last_useful)
  }

  // Skipped editors take no time.
  spec place = ahead.waiting.find_where(rung => rung.standing != :skipped)
  prove if place is some(i) {
    every higher in 0..i {
      projection.days_with(ladder, book, ladder.waiting[higher]) == 0
    }
  }

  prove if place is some(i) {
    ladder.waiting[..i].sum(id => projection.days_with(ladder, book, id)) == 0
  }
}

pub proof fn status_follows_the_ladder(
  ladder: Ladder,
  book: Book,
  today: DayNumber,
  last_useful: DayNumber,
) {
  spec ahead = Outlook(ladder, book, today, last_useful)
  spec status = ahead.status()
  spec is_stale = today > last_useful
    or (any pitch in ladder.pitches {
      (pitch.ending?.day else pitch.sent_on).day_number() > last_useful
    })

  claim (status is :sold) == ladder.is_sold()
  claim (status is :out | :overdue | :times_up | :stale_but_out)
    == (ladder.open_pitch() is not none)
  claim (status is :stale | :stale_but_out) == (is_stale and not ladder.is_sold())
  claim if status is :ready | :needs_editors {
    (status is :ready) == (ladder.next_editor(book) is not none)
  }

  claim if not is_stale
      and ladder.open_pitch() is some(open)
      and book.get(open.editor_id) is some(holder) {
    if open.deadline() is some(deadline) {
      if today > deadline.day_number() { status is :times_up } else { status is :out }
    } else if today > open.sent_on.day_number() + holder.wait_days {
      status is :overdue
    } else {
      status is :out
    }
  }

  // Nobody is told to send a pitch when there's no time left for one.
  claim if status is :ready { ahead.tries_left() > 0 }

  proof the_next_turn_starts_when_the_story_is_free(ladder, book, today, last_useful)
}

pub proof fn editors_are_counted_by_their_turns(
  ladder: Ladder,
  book: Book,
  today: DayNumber,
  last_useful: DayNumber,
) {
  spec ahead = Outlook(ladder, book, today, last_useful)
  spec turns = projection.turns(ladder, book, today)
  claim ahead.editors_left() == ladder.waiting.count(id => book.get(id)?.takes_pitches == true)
  claim ahead.tries_left() == range_list(0, turns.size).count(i => {
    book.get(ladder.waiting[i])?.takes_pitches == true and turns[i].starts <= last_useful
  })

  // Nobody is promised more tries than there are editors, or any at all for a stale story.
  claim ahead.tries_left() <= ahead.editors_left()
  claim if today > last_useful { ahead.tries_left() == 0 }
}

// The page promises time for the tries that are left unless `tight` gives it an editor to warn of.
pub proof fn time_is_promised_only_if_every_answer_fits(
  ladder: Ladder,
  book: Book,
  today: DayNumber,
  last_useful: DayNumber,
) {
  spec ahead = Outlook(ladder, book, today, last_useful)
  claim if ahead.tries_left() > 0 {
    (ahead.tight() is none) == all_answer_in_time(ladder, book, today, last_useful)
  }

  claim every rung in ahead.waiting { (rung.standing is :tight) == (ahead.tight() == rung) }

  // If time runs out partway down the ladder, it does so during the last turn above the mark.
  prove if 0 < ahead.cutoff < ahead.waiting.size {
    ahead.waiting[ahead.cutoff - 1].standing is :tight
  }
}
